import pinouts { Signals }

// Returns the text of T's map, or of its refusal.
pub fn outcome<T: Signals>(pin_count: Size) -> Text {
  map = pinouts.derive<T>(pin_count) catch refusal { return "{refusal}" }
  "{map}"
}
