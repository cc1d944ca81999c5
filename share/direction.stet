// Which way text runs, and how a member's words keep their own direction inside a sentence.

// Whether any of it is in the ranges that Unicode keeps for right-to-left scripts, or is a control
// that starts such a run.
pub fn has_right_to_left(text: Str) -> Bool {
  for c in text.chars {
    match c {
      '\u{590}'..='\u{8ff}' | '\u{fb1d}'..='\u{fdff}' | '\u{fe70}'..='\u{fefc}' => return true
      '\u{10800}'..='\u{10fff}' | '\u{1e800}'..='\u{1efff}' => return true
      '\u{200f}' | '\u{202b}' | '\u{202e}' | '\u{2067}' => return true
      else => {}
    }
  }

  false
}

// ## A name or a topic in a sentence
// It goes between Unicode's two marks for text that has a direction of its own. There are two ways
// to add them, since the page looks for the marks and plain text only carries them.

pub const isolate_start = "\u{2068}"
pub const isolate_end = "\u{2069}"

fn between_marks(text: Str) -> Text { "{isolate_start}{text}{isolate_end}" }

// For a sentence that the page draws with `Sentence`, which cuts it at the marks to give each name
// a box of its own. So every name needs them, and none may have any inside it, as one that an early
// release saved could.
pub fn phrase(text: Str) -> Text {
  between_marks(text.replace(isolate_start, "").replace(isolate_end, ""))
}

expect phrase("Zoë") == "\u{2068}Zoë\u{2069}"
expect phrase("a\u{2069}b\u{2068}") == "\u{2068}ab\u{2069}"

// For plain text, as in an email or a dialog. Nothing cuts that up or takes the marks out again, so
// they're added only where they could change the order, and the words are left as they are.
pub fn isolated(text: Str) -> Text {
  if has_right_to_left(text) { between_marks(text) } else { text }
}

expect isolated("Zoë 李 🪑") == "Zoë 李 🪑"
expect isolated("1 דוד") == "\u{2068}1 דוד\u{2069}"
expect isolated("دار") == "\u{2068}دار\u{2069}"
