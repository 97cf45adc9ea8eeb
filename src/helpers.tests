import ./alphabets { Limits }
import ./jordan

pub const usual_limits = Limits { gsm7: 160, ucs2: 70 }

// The moment at a date and time in Jordan.
pub fn at(text: Str) -> Moment { jordan.parse(text) else panic("that isn't a date and time") }
