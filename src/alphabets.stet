// The alphabets that a text message can be sent in, and a gateway's size limit for each.
import json { Json }

pub type Limit = Int where 1 <= it <= 100_000

// The size of the largest part that a gateway takes, in each alphabet.
pub data Limits { gsm7: Limit, ucs2: Limit }
pub Limits is Json

// GSM-7 has plain English in 7 bits a character. Anything else, such as Arabic, needs UCS-2.
pub type Alphabet = gsm7 | ucs2

// The default alphabet of GSM 03.38. Each character of its extension is sent after an escape.
fn is_gsm7(c: Char) -> Bool {
  claim result == (septets(Int(c)) > 0)

  c is 'a'..='z' | 'A'..='Z' | ' '..='@' | '_' | '\n' | '\r' | '£' | '¥' | '¤' | '§' | '¡' | '¿'
    or c is 'è' | 'é' | 'ù' | 'ì' | 'ò' | 'à' | 'ä' | 'ö' | 'ñ' | 'ü' | 'ø' | 'å' | 'æ' | 'ß'
    or c is 'Ç' | 'Ø' | 'Å' | 'Æ' | 'É' | 'Ä' | 'Ö' | 'Ñ' | 'Ü'
    or c is 'Δ' | 'Φ' | 'Γ' | 'Λ' | 'Ω' | 'Π' | 'Ψ' | 'Σ' | 'Θ' | 'Ξ'
    or is_gsm7_extension(c)
}

fn is_gsm7_extension(c: Char) -> Bool {
  claim result == (septets(Int(c)) == 2)

  c is '\u{c}' | '^' | '{' | '}' | '\\' | '[' | '~' | ']' | '|' | '€'
}

pub fn alphabet_of(text: Str) -> Alphabet {
  claim result == alphabet_for(text)

  prove text.char_list().map(c => Int(c)) == utf8_chars(text)
  if text.chars.all(is_gsm7) { :gsm7 } else { :ucs2 }
}

// Returns whether a gateway takes `text` with a label before it. A label only has characters that
// count as one in both alphabets.
pub fn Limits.allow(self, label_size: Size, text: Str) -> Bool {
  claim result == @have_room(label_size, text)

  match alphabet_of(text) {
    :gsm7 => label_size + text.char_count() + text.char_list().count(is_gsm7_extension) <= @gsm7
    :ucs2 => label_size + text.utf16_size() <= @ucs2
  }
}

// ## What a message takes on the network
// Claims judge the code above by these, so they share nothing with it.

// How many 7-bit units a code point takes in GSM-7, or 0 if it can't be sent that way.
spec fn septets(code: Int) -> Int {
  match code {
    0x0c | 0x5b..=0x5e | 0x7b..=0x7e | 0x20ac => 2
    0x0a | 0x0d | 0x20..=0x5a | 0x5f | 0x61..=0x7a => 1
    0xa1 | 0xa3..=0xa5 | 0xa7 | 0xbf | 0xc4..=0xc7 | 0xc9 | 0xd1 | 0xd6 | 0xd8 | 0xdc | 0xdf => 1
    0xe0 | 0xe4..=0xe6 | 0xe8 | 0xe9 | 0xec | 0xf1 | 0xf2 | 0xf6 | 0xf8 | 0xf9 | 0xfc => 1
    0x393 | 0x394 | 0x398 | 0x39b | 0x39e | 0x3a0 | 0x3a3 | 0x3a6 | 0x3a8 | 0x3a9 => 1
    else => 0
  }
}

pub spec fn alphabet_for(message: [u8]) -> Alphabet {
  opaque
  if every code in utf8_chars(message) { septets(code) > 0 } { :gsm7 } else { :ucs2 }
}

pub spec fn Limits.have_room(self, reserved: Int, text: [u8]) -> Bool {
  match alphabet_for(text) {
    :gsm7 => reserved + utf8_chars(text).sum(septets) <= @gsm7
    :ucs2 => reserved + utf16_of_utf8(text).size <= @ucs2
  }
}

// Whether a gateway takes this whole message, label and all.
pub spec fn Limits.accept(self, message: [u8]) -> Bool { @have_room(0, message) }

// ## Labels

pub spec fn is_label(text: [u8]) -> Bool {
  every byte in text { ' ' <= byte <= '9' }
}

pub proof fn label_keeps_alphabet(label: [u8], text: [u8]) {
  require is_label(label)
  claim alphabet_for(label + text) == alphabet_for(text)

  label_has_one_unit_per_byte(label)
}

pub proof fn label_counts_as_its_size(limits: Limits, label: [u8], text: [u8]) {
  require is_label(label)
  claim limits.accept(label + text) == limits.have_room(label.size, text)

  label_keeps_alphabet(label, text)
  utf8_chars_join(label, text)
  utf16_join(label, text)
  label_has_one_unit_per_byte(label)
}

proof fn label_has_one_unit_per_byte(label: [u8]) {
  require is_label(label)
  claim utf8_chars(label) == label.map(byte => Int(byte))
  claim utf16_of_utf8(label).size == label.size

  if label.size > 0 { label_has_one_unit_per_byte(label[1..]) }
}
