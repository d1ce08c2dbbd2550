// What a feature measures in one kit.
import system { FileTime }
import time

const nanos_per_second = 1_000_000_000

// How one file's time compares with another's.
pub table Order | words: Str {
  older         | "older"
  as_old        | "as old"
  newer         | "newer"
}

pub fn Order.of(time: FileTime, other: FileTime) -> Order {
  if time < other { :older } else if time == other { :as_old } else { :newer }
}

// The values of one feature are all of the same case.
pub type Value =
  | amount(i128)  // The sizes of sparse files can add up to more than an Int holds.
  | digits(Text)  // a number from a name, with no leading zeros
  | mode(Int)
  | time(FileTime)
  | span(nanos: i128)
  | order(Order)
  | text(Text)
  | word(Text)

// Numbers sort by size, and text sorts as it does in a listing.
pub fn Value.sort_key(self) -> (i128, Text) {
  match self {
    :amount(number) | :span(number) => (number, "")
    :mode(mode) => (mode, "")
    :time(at) => (nanos_of(at), "")
    :order(order) => (Int(order), "")
    :digits(digits) => (digits.size, digits)
    :text(text) | :word(text) => (0, text)
  }
}

expect Value.digits("9").sort_key() < Value.digits("10").sort_key()

pub fn Value.describe(self) -> Text {
  match self {
    :amount(number) => "{number}"
    :mode(mode) => mode.to_radix(8, 4)
    :time(at) => describe_time(at)
    :span(nanos) => "{nanos / nanos_per_second}{fraction(Int(nanos % nanos_per_second))} s"
    :order(order) => order.words
    :text(text) => "\"{text}\""
    :digits(word) | :word(word) => word
  }
}

expect Value.mode(0o644).describe() == "0644"
expect Value.span(1_500_000_000).describe() == "1.500000000 s"

// A disk can store times whose nanoseconds don't fit in an Int.
pub fn nanos_of(at: FileTime) -> i128 { i128(at.seconds) * nanos_per_second + at.subsecond_nanos }

// Shows a time in full, since two groups' times may differ by only a few nanoseconds.
fn describe_time(at: FileTime) -> Text {
  first_of_year_10000 = 253_402_300_800
  if not (0 <= at.seconds < first_of_year_10000) { return "{nanos_of(at)} ns from 1970" }
  (whole, _) = time.format(Moment.from_seconds(at.seconds)).cut('.')
  "{whole}{fraction(at.subsecond_nanos)}Z"
}

expect describe_time(FileTime.from_seconds(86_400)) == "1970-01-02T00:00:00Z"
expect describe_time(FileTime.from_seconds(1, 5)) == "1970-01-01T00:00:01.000000005Z"
expect describe_time(FileTime.from_seconds(1 << 40)) == "1099511627776000000000 ns from 1970"

fn fraction(nanos: Int) -> Text {
  if nanos == 0 { "" } else { ".{nanos.zero_pad(9)}" }
}
