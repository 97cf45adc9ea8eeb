import ./helpers { at }

const visit = Bilingual {
  arabic: `{name}: {weekday} {date} الساعة {time} ({case})`,
  english: `{name}: {weekday} {date} at {time} ({case})`,
}

fn details_of(text: Str) -> Details { json.try_decode<Details>(text) else panic("bad details") }

fn in_english(template: Words, details: Str) -> Text {
  fill(
    Bilingual { arabic: "م", english: template },
    :english,
    details_of(details),
    at("2027-01-10 09:30"),
  )
}

test "a notice is filled in the household's languages, with Jordan's date" {
  details = details_of(`{"name":{"arabic":"أمل","english":"Amal"},"case":"A-17"}`)
  appointment = at("2027-01-10 01:30")
  arabic = "أمل: الأحد 10/01/2027 الساعة 01:30 (A-17)"
  english = "Amal: Sunday 10/01/2027 at 01:30 (A-17)"
  expect fill(visit, :arabic, details, appointment) == arabic
  expect fill(visit, :english, details, appointment) == english
  expect fill(visit, :both, details, appointment) == "{arabic}\n{english}"
}

test "the weekday is the same in both languages" {
  (day, expected) = each(
    ("11", "الاثنين\nMonday"),
    ("12", "الثلاثاء\nTuesday"),
    ("13", "الأربعاء\nWednesday"),
    ("14", "الخميس\nThursday"),
    ("15", "الجمعة\nFriday"),
    ("16", "السبت\nSaturday"),
  )
  template = Bilingual { arabic: `{weekday}`, english: `{weekday}` }
  expect fill(template, :both, Map(), at("2027-01-{day} 12:00")) == expected
}

test "an old appointment is written like a new one, in both languages" {
  words = `{old_weekday} {old_date} {old_time}, {weekday}`
  details = old_appointment_details(at("2027-01-10 01:30"))
  expect fill(Bilingual { arabic: words, english: words }, :both, details, at("2027-01-11 12:00"))
    == "الأحد 10/01/2027 01:30, الاثنين\nSunday 10/01/2027 01:30, Monday"
}

test "a notice is never made with a gap in it" {
  expect in_english(`Dear {name}`, `{}`) fails Rejection { code: :missing, .. }
  expect json.try_decode<Details>(`{"name":" "}`) is none
  expect json.try_decode<Details>(`{"name":{"english":"Amal"}}`) is none
}

// Spaces, direction marks, joiners and controls, which a phone shows as nothing.
const invisible: [Str] = ["\u{200f}", "\u{61c} \u{200e}", "\u{200b}", "\u{feff}", "\u{0}"]

test "a detail that shows nothing leaves a gap too" {
  details = `{"name":NAME}`.replace("NAME", json.quote(each(invisible)))
  expect in_english(`Dear {name}`, details) fails Rejection { code: :bad, .. }
}

test "a template that shows nothing is refused, in either language" {
  blank: Words = each(invisible)
  template = each(Bilingual { ..visit, arabic: blank }, Bilingual { ..visit, english: blank })
  expect check_template(template) fails Rejection { code: :bad, .. }
}

test "a detail keeps its direction marks" {
  expect in_english(`{name}`, `{"name":"\u200fأمل\u200e"}`) == "\u{200f}أمل\u{200e}"
}

test "a detail isn't filled in its turn" {
  expect in_english(`{name}{name}`, `{"name":"{case}","case":"A-17"}`) == `{case}{case}`
}

test "a detail can't stand in for the appointment" {
  expect check_details(details_of(`{"time":"noon"}`)) fails Rejection { code: :bad, .. }
}

test "a template with broken braces is refused, in either language" {
  broken: Words = each(`{name`, `name}`, `{}`, `{{name}}`, `{first name}`)
  template = each(Bilingual { ..visit, arabic: broken }, Bilingual { ..visit, english: broken })
  expect check_template(template) fails Rejection { code: :bad, .. }
}

test "a notice has at most 8,000 bytes" {
  expect in_english("a".repeat(7_995) + `{time}`, `{}`).size == 8_000
  expect in_english("a".repeat(7_996) + `{time}`, `{}`) fails Rejection { code: :bad, .. }
}
