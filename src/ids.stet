// The names that staff give to things.

pub type Id = Text where is_id(it), "must be 1 to 64 letters, digits, dashes or underscores"

fn is_id(text: Str) -> Bool {
  1 <= text.size <= 64 and text.bytes.all(c => c is 'a'..='z' | 'A'..='Z' | '0'..='9' | '-' | '_')
}
