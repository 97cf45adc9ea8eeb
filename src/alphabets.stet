// The alphabets that a text message can be sent in, and a gateway's size limit for each.
import json { Json }

pub type Limit = Int where 1 <= it <= 100_000

// The size of the largest part that a gateway takes, in each alphabet.
pub data Limits { gsm7: Limit, ucs2: Limit }
pub Limits is Json

// GSM-7 has plain English in 7 bits a character. Anything else, such as Arabic, needs UCS-2.
pub type Alphabet = gsm7 | ucs2

// The default alphabet of GSM 03.38. Each character of its extension is sent after an escape.
const gsm7_basic = "@£$¥èéùìòÇ\nØø\rÅåΔ_ΦΓΛΩΠΨΣΘΞÆæßÉ !\"#¤%&'()*+,-./:;<=>?¡ÄÖÑÜ§¿äöñüà"
const gsm7_extension = "\u{c}^\{}\\[~]|€"

fn is_gsm7_extension(c: Char) -> Bool { gsm7_extension.chars.has(c) }

fn is_gsm7(c: Char) -> Bool {
  c is 'a'..='z' | 'A'..='Z' | '0'..='9' or gsm7_basic.chars.has(c) or is_gsm7_extension(c)
}

pub fn alphabet_of(text: Str) -> Alphabet {
  if text.chars.all(is_gsm7) { :gsm7 } else { :ucs2 }
}

// Returns whether a gateway takes `text` with a label before it. A label only has characters that
// count as one in both alphabets.
pub fn Limits.allow(self, label_size: Size, text: Str) -> Bool {
  match alphabet_of(text) {
    :gsm7 => label_size + text.char_count() + text.char_list().count(is_gsm7_extension) <= @gsm7
    :ucs2 => label_size + text.utf16_size() <= @ucs2
  }
}
