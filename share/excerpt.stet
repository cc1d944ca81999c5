import ./direction { has_right_to_left }

const max_bytes = 160

// The start of a text. It's on one line, unless its paragraphs may run in different directions.
pub fn excerpt(text: Str) -> Text {
  whole = if has_right_to_left(text) {
    text.lines().map(one_line).filter(it => not it.is_empty()).join("\n")
  } else {
    one_line(text)
  }

  if whole.size <= max_bytes { whole } else { "{whole.first_bytes(max_bytes).trim()}…" }
}

fn one_line(text: Str) -> Text { text.words().list().join(" ") }

expect excerpt(" Two\n\nlines ") == "Two lines"
expect excerpt(" Two \n\n שתי  שורות ") == "Two\nשתי שורות"
expect excerpt("a".repeat(160)) == "a".repeat(160)
expect excerpt("語".repeat(60)) == "{"語".repeat(53)}…"
