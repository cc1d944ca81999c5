// For text that has to keep its direction without the page's help, as in an email.

// Whether any of it is in the ranges that Unicode keeps for right-to-left scripts, or is a control
// that starts such a run.
pub fn has_right_to_left(text: Str) -> Bool {
  for c in text.chars {
    match c {
      '\u{590}'..='\u{8ff}' | '\u{fb1d}'..='\u{fdff}' | '\u{fe70}'..='\u{fefc}' => return true
      '\u{10800}'..='\u{10fff}' | '\u{1e800}'..='\u{1efff}' => return true
      '\u{200f}' | '\u{202b}' | '\u{202e}' | '\u{2067}' => return true
      else => {}
    }
  }

  false
}

// Unicode's marks for the two ends of some text that has a direction of its own.
pub const isolate_start = "\u{2068}"
pub const isolate_end = "\u{2069}"

// A name or a topic, ready to go in a sentence of plain text.
pub fn isolated(text: Str) -> Text {
  if has_right_to_left(text) { "{isolate_start}{text}{isolate_end}" } else { text }
}

expect isolated("Zoë 李 🪑") == "Zoë 李 🪑"
expect isolated("1 דוד") == "\u{2068}1 דוד\u{2069}"
expect isolated("دار") == "\u{2068}دار\u{2069}"
