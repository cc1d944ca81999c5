const max_bytes = 160

// The start of a text, on one line.
pub fn excerpt(text: Str) -> Text {
  line = text.words().list().join(" ")
  if line.size <= max_bytes { line } else { "{line.first_bytes(max_bytes).trim()}…" }
}

expect excerpt(" Two\n\nlines ") == "Two lines"
expect excerpt("a".repeat(160)) == "a".repeat(160)
expect excerpt("語".repeat(60)) == "{"語".repeat(53)}…"
