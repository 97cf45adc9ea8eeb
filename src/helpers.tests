import ./jordan

// The moment at a date and time in Jordan.
pub fn at(text: Str) -> Moment { jordan.parse(text) else panic("that isn't a date and time") }
