# Notes

## Open questions
- When are quiet hours? SPEC.md doesn't say. They are 21:00 to 08:00 in Jordan unless the operator sets others.
- Is a "character" a code point, or what a reader sees? It's taken as what a reader sees, so an Arabic letter keeps its vowel marks.
- Does a "bilingual" notice carry both languages? It does, Arabic first, unless the household asks for just one.

## Rules that must always hold
1. A notice counts as delivered only when every part has reached the same number.
2. Splitting never breaks a character, and the parts rejoin to the exact text.
3. A gateway is never given a part that's over its size limit.
4. Nothing is released during quiet hours or after the appointment.
5. A notice goes only to a number that's approved for its household at that moment.
6. No household is forgotten: if its notice hasn't arrived, it's on the call list before the appointment.
7. What the server has confirmed is never lost, and no late or repeated receipt undoes a delivery.
