// Software versions, which are numbers with dots between them.

// Trailing zeros aren't kept, so comparing the lists compares the versions: 3 is 3.0, and 3.9 comes
// before 3.10.
pub type Version { numbers: List<u64> }

pub Version is Ordered

pub Version is Shown {
  fn text(self) -> Text {
    if @numbers.is_empty() { "0" } else { @numbers.map(number => "{number}").join(".") }
  }
}

pub Version is FromText {
  misfit = "must be numbers with dots between them, such as \"3.10.2\""

  fn read(text: Str) -> Version? { parse(text) }
}

// Returns none for anything else, such as "3.1-beta", whose place in the order would be a guess.
pub fn parse(text: Str) -> Version? {
  var numbers = List<u64>()
  for part in text.split('.') { numbers.push(try part.to_u64()) }

  last = numbers.find_last_where(number => number != 0)
  numbers.truncate(if last is some(at) { at + 1 } else { 0 })
  Version { numbers }
}
