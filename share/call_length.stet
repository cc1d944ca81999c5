// How much counted time a call has before it lapses.
pub table CallLength | label: Str   | limit: Duration? {
  quarter_hour       | "15 minutes" | 15m
  two_hours          | "2 hours"    | 2h
  day                | "24 hours"   | 24h
  no_limit           | "No limit"   | none
}

pub const preset_call_length = CallLength.day
