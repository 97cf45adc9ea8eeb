# Reviews

## 2027-01-07, of 8bcb34c (RETRY)

Two bugs, and neither loses data or sends a wrong text. Times are Jordan's, on 2027-03-10. The gateways, h1 and the templates are those of README.md, and n1 is for 2027-03-31 09:30.

### Bugs

**1. Reading a long call list takes minutes.**
- Input: 100,000 households, the size that README.md plans for, each with one notice that needs a call. Send CALLS, and follow `next` to the end, as staff must to find the notices to RETRY.
- Right answer: seconds. The same server collects all 100,000 notices in 5 s, and retries them in 6 s.
- What it did: the pages were complete, but took 126 s with appointments 20 hours off, and over 240 s when every notice was `no_number_left`. Twice the list takes four times as long: 1.3 s for 10,000, 7 s for 25,000 and 32 s for 50,000. In the slower run, the server also logged that CALLS held a core for over 250 ms while requests were waiting.

**2. After RETRY, a number that changed gateway is still shown as dropped.** This one is minor.
- Input: north collects n1 at 09:00, 09:10 and 09:20, with no receipts. At 10:00 HOUSEHOLD moves h1's only number to south, which collects at 10:00, 10:10 and 10:20, with no receipts. At 14:00, RETRY n1 and then STATUS.
- Right answer: `dropped` is empty, and both attempts have `tries` 0. The ticket and README.md say that an approved number leaves `dropped`, and NOTES.md that `tries` goes back to 0 "in each of a number's attempts".
- What it did: n1 is `sending`, but `dropped` has its only phone as `out_of_tries`, with no gateway to tell it by, and attempt 1 has `tries` 3. If staff now move the number back to north, north collects nothing and n1 is `no_number_left` at once, with none of RETRY's three tries made. NOTES.md says that a moved number "starts afresh". A second RETRY gets it sent.

### For the owner to decide

README.md or NOTES.md names each of these. I tried them, and they could hurt a user.
1. **A receipt for an old try can undo a RETRY.** North reports part 1 as `unreachable` at 09:00, staff RETRY at 09:02, and north then reports part 2 the same way. Nothing is sent, and n1 is back on the call list with `tries` 0.
2. **A RETRY in the ten minutes after the last try gets `OK` and does nothing**, as the ticket asks. Sent at 09:29, it leaves n1 `no_number_left` at 09:30.
3. **Staff may phone while texts are going out.** A retried notice stays listed from 24 hours before its `tell_by`. This is the first open question in NOTES.md.
4. **A phone can get a part that it already has.** Moving a number to another gateway sends the whole notice again, even seconds after a try, though rule 8 says ten minutes. Without RETRY, so does lowering a limit below a part that has arrived.
5. **The call list can't be read when memory is nearly full.** With `STET_MEMORY=64M` and 40,000 households to call, CALLS reset the connection, before and after a restart. That's just when new notices are refused too. More memory cured it, and nothing was lost.
6. **A clock that was wrongly ahead stops notices after it's put right.** One COLLECT with the clock a year ahead left n1 unsent, and RETRY refused it. One with the clock ten days ahead kept a later MOVE to 2027-03-15 from going out. Both households were listed for a call.

### What I tried

All of it was on the built server, with its clock set from outside where a case needed that.
- About 1,000 random runs of 500 steps each, of commands, waits and restarts, against checks written from README.md and NOTES.md. They had 4,300 RETRYs that brought numbers back, and found only bug 2.
- Data from the builds at the end of each of the three tickets before this one, opened and then retried in this one.
- Odd dates, blank and control characters, repeated and deeply nested JSON, huge receipt numbers, a stranger, and a gateway with another's receipt.
- Eight staff retrying the same notices while eight connections collected, a kill during writes, a second server on the same folder, and a raised limit for 20,000 notices while 60 connections polled.
- A data file cut in half. The server starts with what's left, 18 of 50 notices, and says so only in its log. That's the store's way.
