# Notes

## Open questions
- Should a chain that an older build saved be assumed to have had a CALLED? That build forgot it when the notice was replaced, so it counts only where the next `{old_date}` shows it. If the first notice was told only by phone and replaced before the upgrade, a later correction can leave its date out with no call. Assuming a CALLED would list households that heard nothing, and could hide the date that another really expects.

## Rules that must always hold
1. A notice counts as delivered only when every part has reached the same number.
2. Splitting never breaks a character, and the parts rejoin to the exact text.
3. A gateway is never given a part that's over its size limit.
4. Nothing is released during quiet hours or after the appointment.
5. A notice goes only to a number that's approved for its household at that moment.
6. No household is forgotten: if its notice hasn't arrived, it's on the call list before the appointment. One that needs no call isn't on it.
7. What the server has confirmed is never lost, and no late or repeated receipt undoes a delivery.
8. A number gets three tries, and three more for each RETRY that brings it back. Its tries are at least ten minutes apart, and a notice that's due is in the queue of a gateway that can send it.
9. If the whole of a notice has reached only phones that are no longer the household's, and its appointment is ahead, the household is on the call list, unless staff ended the notice.
10. Correcting a limit lets the notices that it stopped go out, and never brings back a number dropped for another reason.
11. No gateway is allowed to send a part more than ten minutes after its number was withdrawn or its notice was ended.
12. No household is left expecting an appointment that staff moved or called off. In the 24 hours before it, the household has the latest correction or is on the call list, unless staff ended that correction.
13. An old date never follows a new one. Once a correction is collected, no gateway is still allowed to send a part of an earlier notice in its chain.
14. A chain has exactly one notice that isn't replaced, whatever is repeated, sent at the same time or cut off by a crash.
15. RETRY loses nothing that has arrived. A number is sent only its missing parts, unless they no longer fit its gateway.
16. A RETRY that's refused, or that finds the notice `sending`, changes nothing.
17. A household whose latest correction has an untold date is on the call list, unless staff ended that correction.
18. A notice that a gateway may take over never waits behind one that fell due after it could be taken over.
19. A number that RETRY brings back is tried again before it's dropped as `out_of_tries` or `unreachable`.

## Other rules
- A character is what a reader sees as one, so an Arabic letter keeps its vowel marks.
- A notice carries both languages, Arabic first, unless the household asks for just one.
- A part is a message of its own, with a visible label such as "(2/3) ", even if it's the only one.
- Quiet hours are 21:00 to 08:00 in Jordan, unless the operator sets others.
- A number is reached only by the gateway that staff name for it.
- A part ends between words where it can. Each part is in the alphabet that its own characters need.
- In GSM-7, `€` and the other extension characters count as two. UCS-2 counts UTF-16 units.
- A notice's text is fixed when it's made. Its own details take the place of its household's, and a missing or blank detail refuses it. One that has only invisible characters, such as a direction mark, is blank.
- A template has no way to write a brace of its own, but a detail may have one.
- A MOVE or CALLOFF is a repeat only if it gives the same details as the first time. Spelling out one that was inherited makes it a different request.
- A MOVE or CALLOFF that can be read is refused first for a taken id, then for a missing or replaced notice, and then for anything else.
- A correction keeps a copy of the details that it inherits, and nothing limits how many a chain gathers.
- A correction starts afresh with every approved number, even one that the replaced notice dropped.
- A correction with no approved number is listed as `no_number_left` at once, without waiting out its chain's ten minutes.
- If an older build saved a try without its time, a correction waits ten minutes from the latest that it could have been.
- `{old_date}` names a date that was tried, even with no receipt, since the text may have arrived.
- A withdrawal after a correction's own appointment lists nothing, even if an old one is still ahead, since staff know by then whether the household came. Rule 12 counts that delivery.
- RETRY leaves a number that's dropped as `does_not_fit` on its current gateway just as it is, even if it's `unreachable` too. A number that isn't approved at the RETRY stays dropped if it's approved later, until the next RETRY.
- RETRY doesn't take a notice off the call list in the 24 hours before its `tell_by`, or while only a withdrawn phone has it. A needless call costs less than a forgotten household.
- RETRY doesn't send to a number within ten minutes of its last try, even one that was `unreachable`.
- RETRY puts `tries` back to 0 in each of a number's attempts, and the number goes on with its last.
- After RETRY, the first number waits only for its own ten minutes. If the numbers change or the turn passes before it's tried, the notice waits until ten minutes after the last try of any that are left.
- After RETRY, an `unreachable` receipt that drops nothing still marks its part as `failed`. Once the phone is tried on any gateway, such a receipt drops it on the gateway that sent it, even if it's for an earlier try.
- A RETRY that an older build saved left a phone's tries and drops on its other gateways. They count until the next RETRY, so meanwhile an old `unreachable` receipt can drop that phone.
- If a notice gets both CALLED and CANCEL, STATUS goes by the later one.
- HOUSEHOLD replaces the whole household, so details and languages that are left out go back to their defaults.
- A change to a household's numbers applies at once to its undelivered notices. Parts that reach a withdrawn number don't deliver a notice, unless the number is approved again.
- If the last receipt comes after its number was withdrawn, the notice isn't delivered and goes on to the next number. The household is listed meanwhile, as `number_withdrawn` unless another reason applies.
- If a build without `number_withdrawn` saved a withdrawal, the delivered notice is listed only at the household's next HOUSEHOLD, even one that changes nothing.
- A number that's withdrawn and approved again keeps its count of tries, and the notice waits until ten minutes after the last one. Moved to another gateway, a number starts afresh, and moved back, it has the tries and drops that it had there, unless a RETRY has cleared them.
- A late receipt counts, even after a fallback. So a household may get a notice on two phones.
- A part that `failed` waits for the next try, like one with no receipt. A COLLECT whose reply is lost, or held back by its deadline, by quiet hours or by a clock that was put back into a correction's wait, uses up a try.
- If a gateway's limits are lowered so that earlier parts no longer fit, the whole notice is split and sent again, with three new tries. That's so even if only a part that has arrived is too large, since a repeated text costs less than a forgotten household. In an attempt that RETRY brought back, only the missing parts have to fit.
- If a character can't fit in a gateway's part, that number is dropped as `does_not_fit`. A notice goes back to a dropped number on the same gateway only when a limit is raised, which counts even if the other is lowered.
- GATEWAY brings notices back 5,000 or 16 MiB at a time, and saves the limits with the last of them. If it's cut off, the old limits stand until it's sent again. A COLLECT in between goes by the old limits, so many gateway connections that poll without a pause can hold up a large correction.
- No gateway takes over from another in the first hour after quiet hours, however short they are.
- A gateway's hour, and a notice's place in its queue, date from when the notice fell due in that gateway's turn. A change of numbers or a late receipt starts them again only if it passes the turn to another gateway.
- A gateway could first take a notice over when the hour was up, or an hour after quiet hours if they cut into it, but not before it had one of the notice's numbers. Withdrawing that number and approving it again, or raising a limit, doesn't move that place. Nor does a night that passes after it.
- A backlog, or the server's own downtime, counts against a gateway's hour.
- Missed appointments stay at the top of the call list until staff end them.
- A notice that was found expired isn't sent even if the clock is then put back, but it's on the call list. RETRY refuses it as `bad`.
- A COLLECT may return fewer notices than are due, or none while it clears expired or unsplittable ones. It clears at most 1,000, and fewer if they're large.
- A line has at most 64 KiB, a filled notice 8,000 bytes, and a household 10 numbers. A size limit is 1 to 100,000.
- A household's numbers can't be changed once its notices add up to 64 MiB, which is some 900 of the largest. A delivered one stops counting at its appointment, or when it's ended or replaced. The change is refused as `bad`, and CANCEL still stops each notice.
- An id is 1 to 64 ASCII letters, digits, dashes or underscores, and a number is in international form, as in +962700000001.
- A connection is closed after five idle minutes, or a line that's too long. One that begins like HTTP is closed with no reply.
