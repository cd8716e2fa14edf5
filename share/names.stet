// How a name that someone typed is put among other words.

// No character before the Hebrew block runs from right to left, or changes another's direction.
const first_with_direction = '\u{590}'

// The name in a Unicode isolate, where it takes its direction from its own letters and passes none
// on. An isolate or a paragraph break of its own could end that one early or late, so those go.
pub fn isolated(name: Str) -> Text {
  if name.chars.all(char => char < first_with_direction) { return name }
  var text: Text = "\u{2068}"
  for char in name.chars {
    match char {
      '\u{2066}'..='\u{2069}' => {}
      '\n' | '\r' | '\u{1c}'..='\u{1e}' | '\u{85}' | '\u{2029}' => text.push(' ')
      else => text.push_char(char)
    }
  }

  text + "\u{2069}"
}

expect isolated("Zoë") == "Zoë"
expect isolated("שרה") == "\u{2068}שרה\u{2069}"
