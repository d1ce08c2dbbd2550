// These come from Unicode's tables, and not from the code's own ranges.
fn should_part(char: Char) -> Bool {
  plain = if 0xff00 <= Int(char) < 0xff60 { unicode.nfkc("{char}") } else { "{char}" }
  is_ascii_mark = plain.size == 1 and not plain[0].is_letter() and not plain[0].is_digit()
  is_ascii_mark or unicode.trim("{char}").is_empty() or "‐‑‒–—―".char_list().has(char)
}

test "spaces, dashes and full-width punctuation part words, and no other character does" {
  set_time_limit(120s)
  for code in 0..0x20000 {
    char = Char.of(u32(code)) else continue
    expected: List<Text> = if should_part(char) { ["é", "ж"] } else { ["é{char}ж"] }
    expect words("é{char}ж") == expected
  }
}
