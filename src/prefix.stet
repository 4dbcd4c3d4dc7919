// Dialing prefixes, and when two of them overlap.

// The leading digits of a phone number. It's text, because 044 isn't 44.
pub type Prefix = Text where is_digits(it), "must be digits"

fn is_digits(text: Str) -> Bool {
  not text.is_empty() and text.bytes.all(byte => byte.is_digit())
}

// Reads digits, which may follow a plus sign.
pub fn parse(text: Str) -> Prefix? { Prefix.of(text.trim_prefix("+")) }

pub spec fn begins_with(number: [u8], start: [u8]) -> Bool {
  start.size <= number.size and every at in 0..start.size { number[at] == start[at] }
}

pub fn overlap(a: Str, b: Str) -> Bool {
  // Two prefixes overlap exactly when one begins with the other.
  claim result == (begins_with(a.bytes, b.bytes) or begins_with(b.bytes, a.bytes))

  // No phone number falls under two prefixes that are said to be apart.
  claim every number: List<u8> {
    if begins_with(number, a.bytes) and begins_with(number, b.bytes) { result }
  }

  a.starts_with(b) or b.starts_with(a)
}

test "prefixes overlap when either begins with the other" {
  expect overlap("44", "447") and overlap("447", "44") and overlap("44", "44")
  expect not overlap("447", "448") and not overlap("44", "344") and not overlap("044", "44")
}

test "a prefix is digits, with or without a plus sign" {
  expect parse("+44") == "44" and parse("044") == "044"
  expect parse(each("", "+", "++44", "44 7", "44x", "-1", "4.4E+11", "٤٤")) is none
}
