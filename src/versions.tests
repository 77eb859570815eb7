fn version(text: Str) -> Version { parse(text) else panic("not a version") }

expect version("3.9") < version("3.10")
expect version("3") < version("3.0.1")
expect version("3.1.2.9") < version("3.1.2.10")
expect version("0") < version("0.0.1")
expect version("03.01.0") == version("3.1")
expect "{version("0.0")} {version("3.0.10.0")}" == "0 3.0.10"

test "anything but numbers and dots is unreadable" {
  expect parse(
    each("", ".", "3.", ".3", "3..1", "v3", "3.1-beta", " 3", "-3", "+3", "99999999999999999999")
  ) is none
}

test "versions compare as their numbers do" (a: (u8, u8, u8), b: (u8, u8, u8)) {
  expect (version("{a.0}.{a.1}.{a.2}") < version("{b.0}.{b.1}.{b.2}")) == (a < b)
}
