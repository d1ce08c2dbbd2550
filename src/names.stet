// Takes apart a file's name or a link's target.

// Replaces each run of digits with #, so that the names of different kits' files can match.
pub fn pattern(name: Str) -> Text {
  var masked = "", was_digit = false
  for char in name.chars {
    if not char.is_digit() { masked.push_char(char) } else if not was_digit { masked.push('#') }
    was_digit = char.is_digit()
  }

  masked
}

expect pattern("label-0042-v2.pdf") == "label-#-v#.pdf"
expect pattern("é7") == "é#"

// Returns the extension with its dot, or nothing.
pub fn extension(name: Str) -> Text {
  (stem, some(ending)) = name.cut_last('.') else return ""
  if stem.is_empty() { "" } else { ".{ending}" }
}

expect extension("label.v2.pdf") == ".pdf"
expect extension("README") == ""
expect extension(".hidden") == ""
