// Takes apart a file's name or a link's target.
import unicode

// Replaces each run of digits with #, so that the names of different kits' files can match.
pub fn pattern(name: Str) -> Text {
  var masked = "", was_digit = false
  for char in name.chars {
    if not char.is_digit() { masked.push_char(char) } else if not was_digit { masked.push('#') }
    was_digit = char.is_digit()
  }

  masked
}

expect pattern("label-0042-v2.pdf") == "label-#-v#.pdf"
expect pattern("é7") == "é#"

// Returns the extension with its dot, or nothing.
pub fn extension(name: Str) -> Text {
  (stem, some(ending)) = name.cut_last('.') else return ""
  if stem.is_empty() { "" } else { ".{ending}" }
}

expect extension("label.v2.pdf") == ".pdf"
expect extension("README") == ""
expect extension(".hidden") == ""

// Returns all of a path but its last name.
pub fn folder(path: Str) -> Text {
  (before, some(_)) = path.cut_last('/') else return ""
  before
}

expect folder("docs/v1/label.pdf") == "docs/v1"
expect folder("label.pdf") == ""

// Returns each run of digits as it's written. They stay text, since they can be any size.
pub fn numbers(name: Str) -> List<Text> {
  var found = List<Text>(), digits = ""
  for char in "{name} ".chars {
    if char.is_digit() {
      digits.push_char(char)
    } else if not digits.is_empty() {
      found.push(replace(edit digits, ""))
    }
  }

  found
}

expect numbers("label-0040-v00.2") == ["0040", "00", "2"]
expect numbers("label").is_empty()

pub fn without_leading_zeros(digits: Str) -> Str {
  digits[digits.bytes.find_where(digit => digit != '0') else digits.size - 1..]
}

expect ["0040", "00", "2"].map(digits => without_leading_zeros(digits)) == ["40", "0", "2"]

// The full-width forms of ASCII, from ! to ~, are this far above it.
const full_width_offset = 0xfee0

fn is_separator(char: Char) -> Bool {
  code = if char is '！'..='～' { Int(char) - full_width_offset } else { Int(char) }
  if u8.of(code) is some(byte) and byte < 128 {
    return not byte.is_letter() and not byte.is_digit()
  }

  char.is_space() or char is '\u{2010}'..='\u{2015}'
}

// Returns where each word starts and ends. Words lie between the spaces and the punctuation.
pub fn word_spans(name: Str) -> List<(Int, Int)> {
  var spans = List<(Int, Int)>(), start = 0
  for (at, char) in unicode.char_indices("{name} ") {
    if not is_separator(char) { continue }
    if start < at { spans.push((start, at)) }
    start = at + char.utf8_size()
  }

  spans
}

pub fn words(name: Str) -> List<Text> { word_spans(name).map(((start, end)) => name[start..end]) }

expect words("../a7f/é_v2 (1).pdf") == ["a7f", "é", "v2", "1", "pdf"]
