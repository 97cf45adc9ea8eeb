// Splits a notice's text into numbered parts. Each is a text message of its own, which starts with
// a label such as "(2/3) ", and is sent in the alphabet that its own characters need.
import unicode
import ./alphabets { Limits }

// Parts count from 1.
pub fn label(position: Size, total: Size) -> Text {
  claim result == label_for(position, total)

  "({position}/{total}) "
}

pub spec fn label_for(position: Int, total: Int) -> [u8] {
  claim alphabets.is_label(result)

  "(".bytes + signed_decimal(position) + "/".bytes + signed_decimal(total) + ") ".bytes
}

// Returns the parts without their labels, or none if some character is too large for a part.
pub fn split(text: Str, limits: Limits) -> List<Text>? {
  // The parts rejoin to the exact text, and each one fits with its label.
  claim if result is some(bodies) { bodies.join("") == text }
  claim if result is some(bodies) {
    every index, body in bodies {
      limits.accept(label_for(index + 1, bodies.size) + body.bytes)
    }
  }

  // A longer total takes more room in each label, which may in turn make more parts.
  var total_digits = 1
  loop {
    bodies = try split_for_total(text, limits, total_digits)
    prove every index, body in bodies {
      limits.accept(label_for(index + 1, bodies.size) + body.bytes)
        == limits.have_room(label_for(index + 1, bodies.size).size, body)
    } by {
      alphabets.label_counts_as_its_size(limits, label_for(index + 1, bodies.size), body)
    }

    if digits(bodies.size) <= total_digits { return bodies }
    total_digits = digits(bodies.size)
  }
}

fn digits(number: Size) -> Size { "{number}".size }

fn label_size(position: Size, total_digits: Size) -> Size {
  "(/) ".size + digits(position) + total_digits
}

fn split_for_total(text: Str, limits: Limits, total_digits: Size) -> List<Text>? {
  claim if result is some(bodies) { bodies.join("") == text }
  claim if result is some(bodies) {
    every index, body in bodies { limits.have_room(label_size(index + 1, total_digits), body) }
  }

  var bodies = List<Text>(), start = 0
  while start < text.size {
    body = try first_part(text[start..], limits, label_size(bodies.size + 1, total_digits))
    bodies.push(body)
    start += body.size
  }

  bodies
}

// Ends the part between words if it can, so that a date, a time or a name stays in one message.
fn first_part(text: Str, limits: Limits, reserved: Size) -> Str? {
  claim if result is some(part) { text.starts_with(part) and limits.have_room(reserved, part) }

  longest = try longest_prefix(text, limits, reserved)
  if longest.size == text.size { return longest }

  space = longest.bytes.find_last_where(byte => byte.is_space()) else return longest
  words = whole_characters(text, space + 1)

  // The shorter text may be in the other alphabet, whose limit could be lower.
  if not words.is_empty() and limits.allow(reserved, words) { words } else { longest }
}

// Finds by bisection how many whole characters fit.
fn longest_prefix(text: Str, limits: Limits, reserved: Size) -> Str? {
  var longest = text[..0], low = 0, high = search_bound(text, limits, reserved)
  while low < high {
    invariant text.starts_with(longest)
      and (longest.is_empty() or limits.have_room(reserved, longest))

    middle = (low + high + 1) / 2
    prefix = whole_characters(text, middle)
    if prefix.is_empty() or limits.allow(reserved, prefix) {
      longest = prefix
      low = middle
    } else {
      high = middle - 1
    }
  }

  if longest.is_empty() { none } else { longest }
}

// Doubles a size until it's too much, so that the search for one part doesn't read the whole text.
fn search_bound(text: Str, limits: Limits, reserved: Size) -> Int {
  var size = 4
  while size < text.size and limits.allow(reserved, whole_characters(text, size)) { size *= 2 }
  min(size, text.size)
}

// A character is what a reader sees as one, such as a letter with its vowel marks, or a flag.
fn whole_characters(text: Str, max_bytes: Int) -> Str {
  text[..unicode.grapheme_start(text, max_bytes)]
}
