// What a feature measures in one kit.

// The values of one feature are all of the same case.
pub type Value =
  | amount(Int)
  | digits(Text)  // a number from a name, with no leading zeros
  | mode(Int)
  | text(Text)
  | word(Text)

// Numbers sort by size, and text sorts as it does in a listing.
pub fn Value.sort_key(self) -> (i128, Text) {
  match self {
    :amount(number) | :mode(number) => (number, "")
    :digits(digits) => (digits.size, digits)
    :text(text) | :word(text) => (0, text)
  }
}

expect Value.digits("9").sort_key() < Value.digits("10").sort_key()

pub fn Value.describe(self) -> Text {
  match self {
    :amount(number) => "{number}"
    :mode(mode) => mode.to_radix(8, 4)
    :text(text) => "\"{text}\""
    :digits(word) | :word(word) => word
  }
}

expect Value.mode(0o644).describe() == "0644"
