// Splits a notice's text into numbered parts. Each is a text message of its own, which starts with
// a label such as "(2/3) ", and is sent in the alphabet that its own characters need.
import unicode
import ./alphabets { Limits }

// Parts count from 1.
pub fn label(position: Size, total: Size) -> Text {
  claim result == label_for(position, total)

  "({position}/{total}) "
}

pub spec fn label_for(position: Int, total: Int) -> [u8] {
  claim alphabets.is_label(result)

  "(".bytes + signed_decimal(position) + "/".bytes + signed_decimal(total) + ") ".bytes
}

// A character is what a reader sees as one, such as a letter with its vowel marks, or a flag.
pub spec fn characters_of(text: Str) -> [Str] {
  decreases text.size

  size = unicode.first_grapheme_size(text)
  if size == 0 { [] } else { [text[..size]] + characters_of(text[size..]) }
}

// Each part ends just where one of the characters does.
pub spec fn keep_whole(bodies: [Text], characters: [Str]) -> Bool {
  every count in 0..=bodies.size { is_run_of(bodies[..count].join(""), characters) }
}

spec fn is_run_of(text: [u8], characters: [Str]) -> Bool {
  any count in 0..=characters.size { text == characters[..count].join("") }
}

// Some character doesn't fit even alone, with the label that it would get at worst, which is when
// each character is a part.
pub spec fn has_oversized_character(text: Str, limits: Limits) -> Bool {
  characters = characters_of(text)
  any character in characters {
    not limits.accept(label_for(characters.size, characters.size) + character.bytes)
  }
}

// Returns the parts without their labels, or none if some character is too large for a part.
pub fn split(text: Str, limits: Limits) -> List<Text>? {
  // The parts rejoin to the exact text, and no character is broken.
  claim if result is some(bodies) { bodies.join("") == text }
  claim if result is some(bodies) { keep_whole(bodies, characters_of(text)) }

  // Each one fits with its label.
  claim if result is some(bodies) {
    every index, body in bodies {
      limits.accept(label_for(index + 1, bodies.size) + body.bytes)
    }
  }

  // It gives up only on a character that's too large, and never makes an empty part.
  claim if result is none { has_oversized_character(text, limits) }
  claim if result is some(bodies) {
    every body in bodies { not body.is_empty() }
  }

  claim terminates

  characters = list_characters(text)
  spec most_digits = signed_decimal(characters.size).size

  // A longer total takes more room in each label, which may in turn make more parts.
  var total_digits = 1
  loop {
    invariant total_digits <= most_digits
    decreases most_digits - total_digits

    bodies = split_for_total(characters, limits, total_digits) else {
      prove every character in characters {
        limits.accept(label_for(characters.size, characters.size) + character.bytes)
          == limits.have_room(4 + 2 * most_digits, character)
      } by {
        alphabets.label_counts_as_its_size(
          limits,
          label_for(characters.size, characters.size),
          character,
        )
      }

      return none
    }

    proof larger_has_more_digits(bodies.size, characters.size)

    if digits(bodies.size) <= total_digits { return bodies }
    total_digits = digits(bodies.size)
  }
}

fn list_characters(text: Str) -> List<Str> {
  claim result == characters_of(text)
  claim result.join("") == text
  claim every character in result { not character.is_empty() }

  var characters = List<Str>(), rest = text
  while not rest.is_empty() {
    invariant characters + characters_of(rest) == characters_of(text)
    invariant characters.join("") + rest == text

    character = unicode.first_graphemes(rest, 1)
    characters.push(character)
    rest = rest[character.size..]
  }

  characters
}

fn digits(number: Size) -> Size { "{number}".size }

fn label_size(position: Size, total_digits: Size) -> Size {
  "(/) ".size + digits(position) + total_digits
}

fn split_for_total(characters: [Str], limits: Limits, total_digits: Size) -> List<Text>? {
  claim if result is some(bodies) { bodies.join("") == characters.join("") }
  claim if result is some(bodies) { keep_whole(bodies, characters) }
  claim if result is some(bodies) { bodies.size <= characters.size }
  claim if result is some(bodies) and every character in characters { not character.is_empty() } {
    every body in bodies { not body.is_empty() }
  }

  claim if result is none {
    any character in characters {
      not limits.have_room(4 + signed_decimal(characters.size).size + total_digits, character)
    }
  }

  claim if result is some(bodies) {
    every index, body in bodies { limits.have_room(label_size(index + 1, total_digits), body) }
  }

  var bodies = List<Text>(), start = 0
  while start < characters.size {
    // The parts so far are made of just the characters before `start`.
    invariant start <= characters.size and bodies.join("") == characters[..start].join("")

    // Each of them has one or more whole characters.
    invariant keep_whole(bodies, characters) and bodies.size <= start

    proof larger_has_more_digits(bodies.size + 1, characters.size)
    rest = characters[start..]
    count = try first_part(rest, limits, label_size(bodies.size + 1, total_digits))
    proof runs_add_up(characters, start, count)
    spec earlier = bodies
    bodies.push(rest[..count].join(""))
    start += count
    proof one_more_part(earlier, bodies, characters, start)
  }

  bodies
}

// Returns how many characters the next part has. It ends between words if it can, so that a date, a
// time or a name stays in one message. That, and filling a part up, are only tested.
fn first_part(characters: [Str], limits: Limits, reserved: Size) -> Size? {
  claim if result is some(count) {
    0 < count <= characters.size and limits.have_room(reserved, characters[..count].join(""))
  }

  claim if result is none {
    characters.is_empty() or not limits.have_room(reserved, characters[0])
  }

  most = most_that_fit(characters, limits, reserved)
  if most == 0 { return none }
  if most == characters.size { return most }

  space = characters[..most].find_last_where(character => character.is_blank()) else return most

  // The shorter text may be in the other alphabet, whose limit could be lower.
  if fit(characters[..=space], limits, reserved) { space + 1 } else { most }
}

// Finds by bisection how many characters fit.
fn most_that_fit(characters: [Str], limits: Limits, reserved: Size) -> Size {
  claim result <= characters.size
  claim result == 0 or limits.have_room(reserved, characters[..result].join(""))
  claim if result == 0 {
    characters.is_empty() or not limits.have_room(reserved, characters[0])
  }

  var low = 0, high = search_bound(characters, limits, reserved)
  while low < high {
    // The search stays inside the text.
    invariant 0 <= low <= high <= characters.size

    // `low` characters fit.
    invariant low == 0 or limits.have_room(reserved, characters[..low].join(""))

    // `high` reaches 0 only if the first character alone doesn't fit.
    invariant high > 0 or characters.is_empty() or not limits.have_room(reserved, characters[0])

    middle = (low + high + 1) / 2
    if fit(characters[..middle], limits, reserved) { low = middle } else { high = middle - 1 }
  }

  low
}

// Doubles a count until it's too much, so that the search for one part doesn't read the whole text.
fn search_bound(characters: [Str], limits: Limits, reserved: Size) -> Size {
  var count = 4
  while count < characters.size and fit(characters[..count], limits, reserved) { count *= 2 }
  min(count, characters.size)
}

fn fit(characters: [Str], limits: Limits, reserved: Size) -> Bool {
  limits.allow(reserved, characters.join(""))
}

// ## Lemmas

proof fn runs_add_up(characters: [Str], start: Int, count: Int) {
  require 0 <= start, 0 <= count, start + count <= characters.size
  claim characters[..start + count].join("")
    == characters[..start].join("") + characters[start..][..count].join("")

  if count > 0 { runs_add_up(characters, start, count - 1) }
}

proof fn one_more_part(earlier: [Text], bodies: [Text], characters: [Str], count: Int) {
  require keep_whole(earlier, characters), bodies.size == earlier.size + 1
  require bodies[..earlier.size] == earlier
  require 0 <= count <= characters.size, bodies.join("") == characters[..count].join("")
  claim keep_whole(bodies, characters)
}

proof fn larger_has_more_digits(smaller: Int, larger: Int) {
  require 0 <= smaller <= larger
  claim 1 <= signed_decimal(smaller).size <= signed_decimal(larger).size

  if smaller >= 10 { larger_has_more_digits(smaller / 10, larger / 10) }
}
