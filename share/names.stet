// A name that's written from right to left would carry the numbers beside it along. So wherever one
// is shown, it goes in `layout.Name`, or through `isolated` if there's no markup.

// Returns the name without the characters that would end its isolation early, or make that go on.
pub fn contained(name: Str) -> Text {
  var kept = ""
  for char in name.chars {
    match char {
      '\u{2066}'..='\u{2069}' => {}  // These begin and end an isolate.
      // These end a paragraph.
      '\n' | '\r' | '\u{1c}'..='\u{1e}' | '\u{85}' | '\u{2029}' => kept.push(' ')
      else => kept.push_char(char)
    }
  }

  kept
}

// The blocks that Unicode keeps for right-to-left scripts, and its controls of direction.
fn can_reorder(char: Char) -> Bool {
  char is '\u{590}'..='\u{8ff}' | '\u{fb1d}'..='\u{fdff}' | '\u{fe70}'..='\u{fefe}'
    | '\u{10800}'..='\u{10fff}' | '\u{1e800}'..='\u{1efff}' | '\u{200f}' | '\u{202a}'..='\u{202e}'
    | '\u{2066}'..='\u{2069}'
}

// Only a name that needs the marks gets them, since some mail programs draw them as boxes.
pub fn isolated(name: Str) -> Text {
  for char in name.chars {
    if can_reorder(char) { return "\u{2068}{contained(name)}\u{2069}" }
  }

  name
}

test isolated {
  "Zoë’s 茶碗 🏺"  => "Zoë’s 茶碗 🏺"
  "דנה"            => "\u{2068}דנה\u{2069}"
  "دانة 2"         => "\u{2068}دانة 2\u{2069}"
  "A\u{202e}na"    => "\u{2068}A\u{202e}na\u{2069}"
  "A\u{2069}\nדנה" => "\u{2068}A דנה\u{2069}"
}
