// How much room a name needs. The font is the reader's, so this allows for a wide one.

// In the map's units, in which text is 10.5 high.
pub fn width_of(name: Str) -> Int {
  var width = 0
  for letter in name.chars {
    width += match letter {
      'i' | 'j' | 'l' | 'I' | ' ' | '.' | ',' | '-' => 4
      'm' | 'w' | 'M' | 'W' => 11
      'a'..='z' | '0'..='9' => 7
      'A'..='Z' => 9
      else => 14
    }
  }

  width
}

// In the page's own text, which is 14 px high.
pub fn pixels_for(name: Str, is_bold: Bool = false) -> Int {
  width_of(name) * (if is_bold { 22 } else { 20 }) / 15
}
