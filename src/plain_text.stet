// Names and topics are put in the middle of sentences, on the page and in emails.
import calls
import unicode

// `field` is where a form shows the refusal.
pub fn check_plain(text: Str, field: Str) {
  claim succeeds == is_plain(text)

  if not is_plain(text) {
    fail calls.invalid("That has hidden characters in it. Try typing it instead of pasting.", field)
  }
}

// Whether `text` shows as something, and leaves the words around it alone.
pub fn is_plain(text: Str) -> Bool {
  var has_ink = false
  for c in text.chars {
    if is_disruptive(c) { return false }
    has_ink = has_ink or is_visible(c)
  }

  has_ink
}

// These end a line, or set the direction of all that follows. A tab may come with a paste, and
// shows as a space.
fn is_disruptive(c: Char) -> Bool {
  is_control = unicode.category(c) is :control | :line_separator | :paragraph_separator
  (is_control and c != '\t') or c is '\u{202a}'..='\u{202e}' | '\u{2066}'..='\u{2069}'
}

const empty_braille_cell: Char = '\u{2800}'

fn is_visible(c: Char) -> Bool {
  is_blank = c == ' ' or c == empty_braille_cell or unicode.is_default_ignorable(c)
  unicode.is_printable(c) and not is_blank
}

test "names in any script are plain, with the joiners and marks that they need" {
  expect is_plain(
    each("Zoë O’Neil", " 李 ", "שרה\u{200f}", "علی\u{200c}رضا", "👩\u{200d}🚀", "1\t2")
  )
}

test "invisible text isn't plain" {
  expect not is_plain(each("", " \t", "\u{200e}", "\u{ad}", "\u{3164}", "\u{2800}", "\u{fe0f}"))
}

test "nor is text that breaks a line or turns it around" {
  for odd in "\n\r\u{0}\u{85}\u{2028}\u{2029}\u{202b}\u{202e}\u{2067}".chars {
    for text in ["{odd}eve", "e{odd}ve", "eve{odd}"] { expect not is_plain(text) }
  }
}
