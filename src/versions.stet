// Software versions, which are numbers with dots between them.

// Trailing zeros aren't kept, so comparing the lists compares the versions: 3 is 3.0, and 3.9 comes
// before 3.10.
pub type Version { numbers: List<u64> }
  claim @numbers.last() != 0

// No version comes before this one.
pub const zero = Version { numbers: [] }

pub Version is Ordered

pub Version is Shown {
  fn text(self) -> Text {
    if @numbers.is_empty() { "0" } else { @numbers.map(number => "{number}").join(".") }
  }
}

pub Version is FromText {
  misfit = "must be numbers with dots between them, such as \"3.10.2\""

  fn read(text: Str) -> Version? {
    // A catalog's versions are read just as a device's are.
    claim result == parse(text)

    parse(text)
  }
}

// A missing number is zero.
pub spec fn Version.number(self, at: Int) -> Int { @numbers.get(at) else 0 }

// Whether the version is the earlier one at the first number where the two differ.
pub spec fn Version.is_before(self, other: Version) -> Bool {
  any at in 0..other.numbers.size {
    @number(at) < other.number(at)
      and every earlier in 0..at { @number(earlier) == other.number(earlier) }
  }
}

pub proof fn compare_number_by_number(a: Version, b: Version) {
  about a.is_before(b)
  claim (a < b) == a.is_before(b)
}

spec fn is_number(part: [u8]) -> Bool {
  part.size > 0 and (every c in part { '0' <= c <= '9' }) and value_of_digits(part, 10) < 1 << 64
}

pub spec fn is_readable(text: Str) -> Bool {
  every part in text.bytes.parts('.') { is_number(part) }
}

// Whether a device that reports this has said which software it runs. Zero is only a placeholder.
pub spec fn is_known(text: Str) -> Bool {
  is_readable(text) and any part in text.bytes.parts('.') { value_of_digits(part, 10) > 0 }
}

// Returns none if it's unreadable, since the place of "3.1-beta" in the order would be a guess.
pub fn parse(text: Str) -> Version? {
  spec parts = text.bytes.parts('.')

  claim (result is not none) == is_readable(text)
  claim if result is some(version) {
    version.numbers.size <= parts.size
      and every at, part in parts { version.number(at) == value_of_digits(part, 10) }
  }

  var numbers = List<u64>()
  for part in text.split('.') { numbers.push(try part.to_u64()) }

  last = numbers.find_last_where(number => number != 0)
  numbers.truncate(if last is some(at) { at + 1 } else { 0 })
  Version { numbers }
}

// Reads what a device reports. Zero would pass for older than every fault, so it's unknown too.
pub fn of_device(text: Str) -> Version? {
  claim (result is not none) == is_known(text)
  claim result is none or result == parse(text)

  version = try parse(text)
  if version == zero { none } else { version }
}
