# Notes

## Rules that must always hold
1. A notice counts as delivered only when every part has reached the same number.
2. Splitting never breaks a character, the parts rejoin to the exact text, and a gateway is never given a part that's over its size limit.
3. Nothing is released during quiet hours or after the appointment.
4. A notice goes only to a number that's approved for its household at that moment. No gateway is allowed to send a part more than ten minutes after its number was withdrawn or its notice was ended.
5. No household is forgotten. Unless staff ended its notice, it's on the call list before the appointment if the notice hasn't arrived, or if the whole of it has reached only phones that are no longer the household's. One that needs no call isn't on the list.
6. What the server has confirmed is never lost, and no late or repeated receipt undoes a delivery.
7. A number gets three tries, and three more for each RETRY that brings it back. Its tries are at least ten minutes apart.
8. A notice that's due is in the queue of a gateway that can send it. One that a gateway may take over never waits behind one that fell due after it could be taken over.
9. Raising a limit lets the notices that it stopped go out, and never brings back a number dropped for another reason.
10. RETRY loses nothing that has arrived: a number is sent only its missing parts, unless they no longer fit its gateway. A phone that it brings back is tried again before it's dropped as `out_of_tries` or `unreachable`. A RETRY that's refused, or that finds the notice `sending`, changes nothing.
11. No household is left expecting an appointment that staff moved or called off, unless staff ended the latest correction. In the 24 hours before that appointment, the household has the correction or is on the call list, and it's on the list whenever the correction has an untold date.
12. An old date never follows a new one. Once a correction is collected, no gateway is still allowed to send a part of an earlier notice in its chain.
13. A chain has exactly one notice that isn't replaced, whatever is repeated, sent at the same time or cut off by a crash.

## Other rules

### Texts and parts
- A notice's text is fixed when it's made, and has Arabic first if it has both languages. Its own details take the place of its household's, and a missing or blank detail refuses it. One that has only invisible characters, such as a direction mark, is blank.
- A template has no way to write a brace of its own, but a detail may have one.
- A character is what a reader sees as one, so an Arabic letter keeps its vowel marks. In GSM-7, `€` and the other extension characters count as two. UCS-2 counts UTF-16 units.
- A part has a label such as "(2/3) " even if it's the only one. It ends between words where it can, and is in the alphabet that its own characters need.

### Households and their numbers
- HOUSEHOLD replaces the whole household, so details and languages that are left out go back to their defaults. A change of numbers applies at once to its undelivered notices.
- Parts that reach a withdrawn phone don't deliver a notice, unless the phone is approved again. So if the last receipt comes after the withdrawal, the notice goes on to the next number, and the household is listed meanwhile, as `number_withdrawn` unless another reason applies.
- A number that's withdrawn and approved again keeps its count of tries, and the notice waits until ten minutes after the last one. A phone that's moved to another gateway starts afresh, and may get the whole notice at once. Moved back, it has the tries and drops that it had there, unless a RETRY has cleared them.

### Tries and receipts
- A number keeps its turn from its first try until it's dropped, even if staff put another before it. A gateway that takes over uses the first of its own.
- `send_before` is the earliest of the appointment, the start of quiet hours and ten minutes after the try.
- A receipt is taken if a try of that part was saved for that gateway, even if the reply never reached it. Any other gets the same refusal, which says nothing about the notice.
- A part that `failed` waits for the next try, like one with no receipt. A late receipt counts, even after a fallback, so a household may get a notice on two phones.
- A COLLECT whose reply is lost, or held back by its deadline, by quiet hours or by a clock that was put back into a correction's wait, uses up a try. Putting the clock back gives a gateway no longer to send.
- A COLLECT may return fewer notices than are due, or none while it clears expired or unsplittable ones. Unsplittable notices count toward `max_notices`. Expired ones don't, and it clears at most 1,000 of those, and fewer if they're large.
- A notice that was found expired isn't sent even if the clock is then put back, but it's on the call list. RETRY refuses it as `bad`.

### Calls
- Households with the same `tell_by` are listed in order of their ids. Missed appointments stay at the top until staff end them.
- If a notice gets both CALLED and CANCEL, STATUS goes by the later one, except that CALLED leaves a delivered notice `delivered`.

### Takeovers
- A gateway's hour, and a notice's place in its queue, date from when the notice fell due in that gateway's turn. A change of numbers or a late receipt starts them again only if it passes the turn to another gateway. A backlog, or the server's own downtime, counts against the hour.
- No gateway takes over in the first hour after quiet hours, however short they are.
- A gateway could first take a notice over when the hour was up, or an hour after quiet hours if they cut into it, but not before it had one of the notice's numbers. Withdrawing that number and approving it again, or raising a limit, doesn't move that place. Nor does a night that passes after it.

### Changing a gateway's limits
- If limits are lowered so that earlier parts no longer fit, the whole notice is split and sent again, with three new tries. Except in an attempt that RETRY brought back, that's so even if only a part that has arrived is too large, since a repeated text costs less than a forgotten household.
- Raising one limit counts even if the other is lowered. GATEWAY brings notices back 5,000 or 16 MiB at a time, and saves the limits with the last of them. If it's cut off, the old limits stand until it's sent again. A COLLECT in between goes by the old limits, so many gateway connections that poll without a pause can hold up a GATEWAY that brings many notices back.

### RETRY
- It leaves a number that's dropped as `does_not_fit` on its current gateway just as it is, even if it's `unreachable` too. A number that isn't approved at the RETRY stays dropped if it's approved later, until the next RETRY.
- A number that has several attempts goes on with its last. If the numbers change or the turn passes before the first is tried, the notice waits until ten minutes after the last try of any that are left. So it does if the clock was put back to before a try.
- An `unreachable` receipt that drops nothing still marks its part as `failed`. Once the phone is tried on any gateway, such a receipt drops it on the gateway that sent it, even if it's for an earlier try.

### Corrections
- A MOVE or CALLOFF that can be read is refused first for a taken id, then for a missing or replaced notice, and then for anything else. It's a repeat only if it gives the same details as the first time, so spelling out one that was inherited makes it a different request.
- A correction starts afresh with every approved number, even one that the replaced notice dropped. With none, it's listed as `no_number_left` at once, without waiting out its chain's ten minutes.
- A withdrawal after a correction's own appointment lists nothing, even if an old one is still ahead, since staff know by then whether the household came. Rule 11 counts that delivery.

### Data that an older build saved
- If a try was saved without its time, a correction waits ten minutes from the latest that it could have been.
- If a build without `number_withdrawn` saved a withdrawal, the delivered notice is listed only at the household's next HOUSEHOLD, even one that changes nothing.
- An older RETRY left a phone's tries and drops on its other gateways. They count until the next RETRY, so meanwhile an old `unreachable` receipt can drop that phone.

### Sizes and connections
- A line has at most 64 KiB, a filled notice 8,000 bytes, and a household 10 numbers. A size limit is 1 to 100,000. Nothing limits how many details a chain gathers.
- A household's numbers can't be changed once its notices add up to 64 MiB, which is some 900 of the largest. A delivered one stops counting at its appointment, or when it's ended or replaced. The change is refused as `bad`, and CANCEL still stops each notice.
- An id is 1 to 64 ASCII letters, digits, dashes or underscores, and a phone is in international form, as in +962700000001.
- A connection is closed after five idle minutes, or a line that's too long. One that begins like HTTP is closed with no reply.
