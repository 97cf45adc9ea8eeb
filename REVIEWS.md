# Reviews

## 2027-01-07, of 40898b5 (takeovers, corrections and limits)

A second look at the same code, where the review below didn't look. Its two bugs still stand. I found one more, which loses no data and sends no wrong text. Times, names and n1 are as below, unless a case says otherwise.

### Bug

**A notice on a silent gateway isn't taken over while the other gateway has work, even work that came later.**
- Input: h1 has a number on north and a second on south, and n1 is made at 09:00 for 2027-03-11 09:30. North never collects. From 10:00, south sends a plain COLLECT every minute and reports each part as delivered. Households that have only a south number get 100 notices at 09:59 and 10,000 more at 10:05, all for 2027-03-31.
- Right answer: south gets n1 at about 10:10, behind the first 100, as it does if the 10,000 aren't made. README.md says "If a gateway leaves a notice uncollected for an hour, a number on another gateway takes over", and n1's hour was up before any of the 10,000 existed. Neither README.md nor NOTES.md makes an exception for a busy gateway.
- What it did: south was given 7,410 of the later notices, and never n1, which was `missed` with no attempt. h1 was on the call list throughout, as `appointment_near`.

### For the owner to decide

README.md or NOTES.md names each of these. I tried them, and they could hurt a user.
1. **A correction can name only dates that the household never heard of, and nobody calls.** n1 is delivered. Staff MOVE it to 2027-04-07, and CALLOFF that before it's collected, with the template "Your appointment on {date} is called off." The household reads that 07/04/2027 is off, isn't listed, and may still come on 31/03. `{old_date}` avoids that, but not when the move was tried and `unreachable`: a second MOVE then says "your appointment of 07/04/2027 has moved".
2. **A call-off stops at a mistyped date.** n1 is delivered. At 20:00 staff move it to 2027-03-11 07:30, nothing is collected, and at 21:30 they call that off. The call-off is `missed` by morning and never sent. CALLS lists it, but with 2027-03-11 as both `appointment` and `tell_by`, so nothing there shows that the household expects 31/03.
3. **An urgent correction waits behind any backlog.** A MOVE of tomorrow's 09:30 appointment, made just after 10,000 notices for three weeks off, went out at 12:41 the next day, with a plain COLLECT every minute. Only a call would have stopped the journey.
4. **Clearing dead notices holds up live ones.** With north's `ucs2` mistyped as 7, an English notice behind 2,000 bilingual ones took 200 empty COLLECTs, which is over three hours at one a minute. Each cleared just 10, where NOTES.md says "at most 1,000, and fewer if they're large". Behind 20,000 expired notices, it took 20.
5. **A colleague's older copy of a household undoes a withdrawal.** n1 is delivered, and one of the staff replaces h1's number, so h1 is listed. Another saves h1 with the old number, to change its languages. h1 leaves the list, and its next notice goes to the withdrawn phone. HOUSEHOLD replaces everything, and no command reads a household first.
6. **A withdrawal is missed if the clock is wrongly past the appointment.** After the clock was put right, h1 wasn't listed, though only the withdrawn phone had n1. Sending the same HOUSEHOLD again listed it.

### What I tried

All of it was on the built server, with its clock shifted from outside, and none of it found another bug.
- 100,000 households through three tries, RETRY and delivery in 300 MB, and then a MOVE, delivery and withdrawal each in 500 MB. README.md's figures for memory held, and a restart took 2 s.
- 118,000 MOVEs by six staff while three connections collected, through 25 kills and shutdowns. No confirmed move was lost, no chain forked, and no old date followed a new one.
- 4,000 random texts of Arabic with vowel marks, emoji, links and odd spaces, at six pairs of usual limits. All fitted and rejoined, and no word was cut. Three ended in a part that had only a label and a space, from trailing spaces.
- Every minute across a leap day for five settings of quiet hours, with the machine in another time zone.
- Full memory, in which withdrawals, CANCEL, CALLED and receipts still worked. Writes that fail for size and then recover. A data folder that's removed, moved or replaced while in use, or reached through a link. One flipped bit, which stops the server from starting.
- A restart with less memory than the data takes. The server says that it's listening and then answers nobody, and its log says why. That's the server library's way, and nothing was lost.
- Repeats with their details in another order, bad UTF-8, lines at the limit or cut short, 2,000 requests sent without waiting, 600 silent strangers, and bad tokens or options at startup.

## 2027-01-07, of 8bcb34c (RETRY)

Two bugs, and neither loses data or sends a wrong text. Times are Jordan's, on 2027-03-10. The gateways, h1 and the templates are those of README.md, and n1 is for 2027-03-31 09:30.

### Bugs

**1. Reading a long call list takes minutes.**
- Input: 100,000 households, the size that README.md plans for, each with one notice that needs a call. Send CALLS, and follow `next` to the end, as staff must to find the notices to RETRY.
- Right answer: seconds. The same server collects all 100,000 notices in 5 s, and retries them in 6 s.
- What it did: the pages were complete, but took 126 s with appointments 20 hours off, and over 240 s when every notice was `no_number_left`. Twice the list takes four times as long: 1.3 s for 10,000, 7 s for 25,000 and 32 s for 50,000. In the slower run, the server also logged that CALLS held a core for over 250 ms while requests were waiting.

**2. After RETRY, a number that changed gateway is still shown as dropped.** This one is minor.
- Input: north collects n1 at 09:00, 09:10 and 09:20, with no receipts. At 10:00 HOUSEHOLD moves h1's only number to south, which collects at 10:00, 10:10 and 10:20, with no receipts. At 14:00, RETRY n1 and then STATUS.
- Right answer: `dropped` is empty, and both attempts have `tries` 0. The ticket and README.md say that an approved number leaves `dropped`, and NOTES.md that `tries` goes back to 0 "in each of a number's attempts".
- What it did: n1 is `sending`, but `dropped` has its only phone as `out_of_tries`, with no gateway to tell it by, and attempt 1 has `tries` 3. If staff now move the number back to north, north collects nothing and n1 is `no_number_left` at once, with none of RETRY's three tries made. NOTES.md says that a moved number "starts afresh". A second RETRY gets it sent.

### For the owner to decide

README.md or NOTES.md names each of these. I tried them, and they could hurt a user.
1. **A receipt for an old try can undo a RETRY.** North reports part 1 as `unreachable` at 09:00, staff RETRY at 09:02, and north then reports part 2 the same way. Nothing is sent, and n1 is back on the call list with `tries` 0.
2. **A RETRY in the ten minutes after the last try gets `OK` and does nothing**, as the ticket asks. Sent at 09:29, it leaves n1 `no_number_left` at 09:30.
3. **Staff may phone while texts are going out.** A retried notice stays listed from 24 hours before its `tell_by`. This is the first open question in NOTES.md.
4. **A phone can get a part that it already has.** Moving a number to another gateway sends the whole notice again, even seconds after a try, though rule 8 says ten minutes. Without RETRY, so does lowering a limit below a part that has arrived.
5. **The call list can't be read when memory is nearly full.** With `STET_MEMORY=64M` and 40,000 households to call, CALLS reset the connection, before and after a restart. That's just when new notices are refused too. More memory cured it, and nothing was lost.
6. **A clock that was wrongly ahead stops notices after it's put right.** One COLLECT with the clock a year ahead left n1 unsent, and RETRY refused it. One with the clock ten days ahead kept a later MOVE to 2027-03-15 from going out. Both households were listed for a call.

### What I tried

All of it was on the built server, with its clock set from outside where a case needed that.
- About 1,000 random runs of 500 steps each, of commands, waits and restarts, against checks written from README.md and NOTES.md. They had 4,300 RETRYs that brought numbers back, and found only bug 2.
- Data from the builds at the end of each of the three tickets before this one, opened and then retried in this one.
- Odd dates, blank and control characters, repeated and deeply nested JSON, huge receipt numbers, a stranger, and a gateway with another's receipt.
- Eight staff retrying the same notices while eight connections collected, a kill during writes, a second server on the same folder, and a raised limit for 20,000 notices while 60 connections polled.
- A data file cut in half. The server starts with what's left, 18 of 50 notices, and says so only in its log. That's the store's way.
