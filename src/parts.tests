import ./helpers { usual_limits }

fn limits_of(gsm7: alphabets.Limit, ucs2: alphabets.Limit) -> Limits { Limits { gsm7, ucs2 } }

fn parts_of(text: Str, limits: Limits) -> List<Text> {
  split(text, limits) else panic("the text doesn't fit")
}

test "a text that just fits with its label is one part" {
  expect parts_of("a".repeat(154), usual_limits).size == 1
  expect parts_of("a".repeat(155), usual_limits).map(body => body.size) == [154, 1]
}

test "a part ends between words" {
  expect parts_of("Come on 10/01/2027 at 09:30", limits_of(20, 20))
    == ["Come on ", "10/01/2027 at ", "09:30"]
}

test "the English of a bilingual notice gets the larger limit" {
  expect parts_of("موعدكم غدا\nYour appointment is tomorrow", limits_of(40, 17))
    == ["موعدكم غدا\n", "Your appointment is tomorrow"]
}

test "a letter keeps its vowel marks, and a flag stays whole" {
  expect parts_of("مُحَمَّد", limits_of(9, 9)) == ["مُ", "حَ", "مَّ", "د"]
  expect parts_of("🇯🇴🇸🇾", limits_of(12, 12)) == ["🇯🇴", "🇸🇾"]
}

test "the tenth part makes every label longer" {
  expect parts_of("a".repeat(36), limits_of(10, 10)).size == 9
  expect parts_of("a".repeat(37), limits_of(10, 10)).map(body => body.size)
    == [3, 3, 3, 3, 3, 3, 3, 3, 3, 2, 2, 2, 2, 2]
}

test "a character that's too large for a part is never cut" {
  expect split("a 🇯🇴", limits_of(160, 9)) is none
  expect split("a", limits_of(6, 6)) is none
}

test "a gateway that has no room in GSM-7 still takes a letter with two marks in UCS-2" {
  word = "م\u{651}\u{64e}د"
  expect parts_of(word, limits_of(1, 70)) == [word]
}

// Each of these is one character to a reader. Its sizes in GSM-7 and UCS-2 were counted by hand.
const samples: [(Str, Int?, Int)] = [
  ("a", 1, 1),
  (" ", 1, 1),
  ("\r\n", 2, 2),
  ("€", 2, 1),
  ("م", none, 1),
  ("م\u{651}\u{64e}", none, 3),
  (" \u{64e}", none, 2),
  ("e\u{301}", none, 2),
  ("🇯🇴", none, 4),
  ("👩\u{200d}👧", none, 5),
]

type Pick = Int where 0 <= it < 10
type SmallLimit = Int where 17 <= it <= 40  // The largest sample fits with any label here.

test "parts have whole characters, fit with their labels and rejoin exactly" (
  picks: List<Pick>,
  copies: Pick,
  gsm7: SmallLimit,
  ucs2: SmallLimit,
) {
  var characters = List<(Str, Int?, Int)>()
  for _ in 0..=copies {
    for pick in picks { characters.push(samples[pick]) }
  }

  bodies = parts_of(characters.map(sample => sample.0).join(""), limits_of(gsm7, ucs2))
  var next = 0
  for index, body in bodies {
    var rebuilt = "", taken = List<(Str, Int?, Int)>()
    while rebuilt.size < body.size {
      rebuilt.add(characters[next].0)
      taken.push(characters[next])
      next += 1
    }

    expect rebuilt == body and not body.is_empty()
    used = label(index + 1, bodies.size).size
    septets = taken.filter_map(sample => sample.1)
    if septets.size == taken.size {
      expect used + septets.sum() <= gsm7
    } else {
      expect used + taken.sum(sample => sample.2) <= ucs2
    }
  }

  expect next == characters.size
}

type FewPicks = List<Pick> where it.size <= 9  // So every label has 6 characters.
type TinyLimit = Int where 1 <= it <= 14

test "with any limits, a split gives up only if some character doesn't fit alone" (
  picks: FewPicks,
  gsm7: TinyLimit,
  ucs2: TinyLimit,
) {
  characters = picks.map(pick => samples[pick])
  each_fits = characters.all(sample => match sample.1 {
    some(septets) => 6 + septets <= gsm7
    none => 6 + sample.2 <= ucs2
  })

  bodies = split(characters.map(sample => sample.0).join(""), limits_of(gsm7, ucs2))
  expect bodies is not none or not each_fits
}
