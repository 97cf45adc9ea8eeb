// Fills a bilingual template. A placeholder such as {name} stands for one of the details that staff
// gave, or for the appointment's {date}, {time} or {weekday}.
import json { Json }
import unicode
import ./ids { Id }
import ./jordan
import ./rejection { Rejection }

const max_notice_size = 8_000  // In bytes. That's 50 to 70 parts at the usual limits.

pub type Language = arabic | english

// What a household wants its notices in.
pub table Languages | in_order: [Language] {
  both              | [:arabic, :english]
  arabic            | [:arabic]
  english           | [:english]
}

pub type Words = Text where not unicode.trim(it).is_empty(), "can't be blank"

// This is stricter than Words, which has to go on accepting what has already been saved.
fn shows_nothing(words: Str) -> Bool {
  words.chars.all(c => {
    c.is_space() or unicode.is_default_ignorable(c) or unicode.category(c) is :control
  })
}

pub data Bilingual { arabic: Words, english: Words }
pub Bilingual is Json

fn Bilingual.get(self, language: Language) -> Str {
  match language {
    :arabic => @arabic
    :english => @english
  }
}

// A name is spelled differently in each language, but a case number isn't.
pub type Detail = same(Words) | translated(Bilingual)
pub Detail is Json { tag = :untagged }

pub type Details = Map<Id, Detail>

pub fn overridden(take details: Details, overrides: Details) -> Details {
  for name, detail in overrides { details[name] = detail }
  details
}

type Piece = literal(Text) | placeholder(Id)

fn parse(template: Str) -> List<Piece> {
  var pieces = List<Piece>(), rest = template
  loop {
    (literal, after_open) = rest.cut('{')
    if literal.has('}') {
      fail Rejection(:bad, "a template has a } that closes nothing")
    }

    pieces.push(:literal(literal))

    (name, after_close) = (after_open else return pieces).cut('}')
    rest = after_close else fail Rejection(:bad, "a template has a \{ that isn't closed")
    id = Id.of(name) else fail Rejection(:bad, "\{{name}} isn't a valid placeholder")
    pieces.push(:placeholder(id))
  }
}

pub fn check_template(template: Bilingual) {
  for language in Language.all {
    if shows_nothing(template.get(language)) { fail Rejection(:bad, "a template can't be blank") }
    _ = parse(template.get(language))
  }
}

// A notice has to name the same appointment that its deadline comes from.
pub fn check_details(details: Details) {
  for name, _ in details {
    if AppointmentField.from_name(name) is not none {
      fail Rejection(:bad, "\{{name}} comes from the appointment, so it can't be a detail")
    }
  }
}

type AppointmentField = date | time | weekday

const arabic_weekdays: [Str; 7] = [
  "الاثنين", "الثلاثاء", "الأربعاء", "الخميس", "الجمعة", "السبت", "الأحد",
]

fn AppointmentField.value(self, appointment: Moment, language: Language) -> Text {
  match (self, language) {
    // With dashes, a phone would show the numbers in reverse order in Arabic text.
    (:date, _) => jordan.format("%d/%m/%Y", appointment)
    (:time, _) => jordan.format("%H:%M", appointment)
    (:weekday, :english) => jordan.format("%A", appointment)
    (:weekday, :arabic) => arabic_weekdays[jordan.local(appointment).date.weekday() - 1]
  }
}

// Whether the text has this appointment's date, as {date} writes it.
pub fn names_date(text: Str, appointment: Moment) -> Bool {
  Language.all.any(language => text.contains(AppointmentField.date.value(appointment, language)))
}

// A correction's {old_date}, {old_time} and {old_weekday}.
pub fn old_appointment_details(appointment: Moment) -> Details {
  var details: Details = Map()
  for field in AppointmentField.all {
    details["old_{field.name}"] = :translated(Bilingual {
      arabic: field.value(appointment, :arabic),
      english: field.value(appointment, :english),
    })
  }

  details
}

fn value_of(name: Id, language: Language, details: Details, appointment: Moment) -> Text {
  if AppointmentField.from_name(name) is some(field) { return field.value(appointment, language) }
  value: Text = match details.get(name)
      else fail Rejection(:missing, "there's no detail for \{{name}}") {
    :same(words) => words
    :translated(words) => words.get(language)
  }

  if shows_nothing(value) { fail Rejection(:bad, "the detail for \{{name}} is blank") }
  value
}

// Each language starts a new line. Braces in a detail are left as they are.
pub fn fill(
  template: Bilingual,
  languages: Languages,
  details: Details,
  appointment: Moment,
) -> Text {
  var text = ""
  for language in languages.in_order {
    if not text.is_empty() { text.add("\n") }
    for piece in parse(template.get(language)) {
      match piece {
        :literal(literal) => text.add(literal)
        :placeholder(name) => text.add(value_of(name, language, details, appointment))
      }

      if text.size > max_notice_size {
        fail Rejection(:bad, "a notice may have at most {max_notice_size} bytes")
      }
    }
  }

  text
}
