import pinouts { Refusal, Signals }

// Returns the text of T's map, or of its refusal.
pub fn outcome<T: Signals>(pin_count: Size) -> Text {
  map = pinouts.derive<T>(pin_count) catch refusal { return "{refusal}" }
  "{map}"
}

pub fn refusal_of<T: Signals>(pin_count: Size) -> Refusal {
  _ = pinouts.derive<T>(pin_count) catch refusal { return refusal }
  panic("the type was accepted")
}
