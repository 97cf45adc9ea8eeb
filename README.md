# Aid Notice Text Outbox

This server gets appointment notices, in Arabic and English, to the households that a refugee aid agency in Jordan serves. Staff give it templates, households and appointments. It fills in each notice and splits it into numbered text messages, called *parts*. *Gateways*, which are the services that send text messages, collect the parts over TCP and report which ones arrived.

The server sends missing parts again, falls back to a household's other numbers, and lists the households that staff have to phone. Staff can also move an appointment or call it off, and the household is told.

## Running it

    stet build
    export STAFF_TOKENS=rana:example-staff-token
    export GATEWAY_TOKENS=north:example-north-token,south:example-south-token
    tmp/main --listen 127.0.0.1:9000 --data data --quiet-hours 21:00-08:00

The last two options show their defaults. Nothing is sent during quiet hours, which are in Jordan's time, so choose others if you're trying this at night. Each variable has `name:token` pairs, and a gateway's name is its id. Make real tokens from 16 random bytes. Connections aren't encrypted, so use a TLS proxy or a VPN to reach the server from other machines.

## Sending a notice

The examples run in order, on a new server. Open two connections with any line client, such as `nc 127.0.0.1 9000`, one for staff and one for the gateway north. A connection is closed after five idle minutes, and then has to log in again.

First save a gateway's limits, a template and a household, and then make a notice. A household's *number* is a phone on the one gateway that reaches it. As staff:

    LOGIN {"token":"example-staff-token"}
    GATEWAY {"id":"north","limits":{"gsm7":160,"ucs2":70}}
    TEMPLATE {"id":"visit","arabic":"{name}، موعدكم يوم {weekday} {date} الساعة {time}.","english":"{name}, your appointment is on {weekday} {date} at {time}."}
    HOUSEHOLD {"id":"h1","details":{"name":{"arabic":"أمل","english":"Amal"}},"numbers":[{"phone":"+962700000001","gateway":"north","approved":true}]}
    NOTICE {"id":"n1","household":"h1","template":"visit","appointment":"2030-03-14 09:30"}

Each of those gets `OK`. Now the notice can be collected. As the gateway:

    LOGIN {"token":"example-north-token"}
    COLLECT

The reply is one line, which is wrapped here. Its `send_before` is at most ten minutes off.

```
OK [{"notice":"n1","attempt":1,"phone":"+962700000001","send_before":"2027-01-06T06:10:00.000Z","parts":[
  {"part":1,"alphabet":"ucs2","text":"(1/2) أمل، موعدكم يوم الخميس 14/03/2030 الساعة 09:30.\nAmal, your "},
  {"part":2,"alphabet":"gsm7","text":"(2/2) appointment is on Thursday 14/03/2030 at 09:30."}]}]
```

Each part gets a receipt, in any order. As the gateway:

    RECEIPT {"notice":"n1","attempt":1,"part":2,"outcome":"delivered"}
    RECEIPT {"notice":"n1","attempt":1,"part":1,"outcome":"delivered"}

The notice's status is now `delivered`. As staff:

    STATUS {"notice":"n1"}

## The protocol

A request is one line of UTF-8, with a verb and then a JSON object. The reply is `OK`, `OK` and some JSON, or `ERR code "message"`. A write is on disk before its `OK`. Fields in brackets are optional.

| Who | Verb | Fields | What it does |
|-|-|-|-|
| anyone | LOGIN | token | Has to come first. |
| staff | GATEWAY | id, limits | Saves the largest part that a gateway takes in `gsm7` and in `ucs2`, label included. |
| staff | TEMPLATE | id, arabic, english | Saves a template. `{date}`, `{time}` and `{weekday}` come from the appointment, and other placeholders from details. |
| staff | HOUSEHOLD | id, numbers, [details], [languages] | Saves a household, with its numbers in order of preference. A detail is a text, or one for each language. `languages` is `both` (the default), `arabic` or `english`. |
| staff | NOTICE | id, household, template, appointment, [details] | Fills a notice and queues it. The appointment is in Jordan's time. |
| staff | MOVE | id, notice, template, appointment, [details] | Replaces `notice` with a correction, `id`, that has a new appointment. |
| staff | CALLOFF | id, notice, template, [details] | Replaces `notice` with a correction, `id`, that calls its appointment off. |
| staff | RETRY | notice | Gives a notice or correction that has `no_number_left` three new tries at each number. |
| staff | STATUS | notice | Shows its text, `kind` and `tell_by`, any `replaces` and `replaced_by`, each part at each number, and its status: `sending`, `delivered`, `no_number_left`, `missed`, `called`, `canceled` or `replaced`. |
| staff | CALLS | [after] | Lists the households to call, 100 at a time, earliest `tell_by` first. Each notice has its `reason`, `text`, `appointment`, `tell_by` and `kind`, which is `notice`, `move` or `calloff`. A correction that left a date untold has that appointment as `untold`. If there are more, the reply has a `next`, which is the next page's `after`. Only a request with no `after` gets the list's `total`. |
| staff | CALLED, CANCEL | notice | Ends a notice that was told by phone or is no longer wanted. It's no longer sent or listed, and the household is sent nothing about it. |
| gateway | COLLECT | [max_notices] | Takes the missing parts of the notices that are due, 10 by default and 100 at most. |
| gateway | RECEIPT | notice, attempt, part, outcome | Reports a part as `delivered` or `failed`, or its number as `unreachable`. |

The error codes are `bad`, `missing`, `exists`, `down`, `denied` and `unknown`, and the last two close the connection, as does any error before a successful LOGIN. After `down` or no reply, send the request again.

A gateway should poll every minute or so. It sends each part as a message of its own, and drops any that it still holds at `send_before`. That's at most ten minutes after the try, so it should collect only what it can send in that time, by setting `max_notices`. Parts that it drops have still used up a try.

## Tries and calls

Each number gets three tries, ten minutes apart, and each later try has only the missing parts. The next approved number then gets the whole notice, split for its own gateway. That happens at once if a number is `unreachable`. If a gateway leaves a notice uncollected for an hour, a number on another gateway takes over. The notice has its place among that gateway's own as if it fell due when that gateway could first take it over, and on a tie the gateway's own go first.

A number is dropped as `does_not_fit` if its gateway's limits leave no room for some character. When GATEWAY raises either limit, those numbers come back, for every notice that's undelivered, not ended and before its appointment. Each takes its place in the staff's order, behind a number that's being tried, and goes on with its missing parts and its count of tries if its parts fit again. If the notice still can't fit, COLLECT drops the number again.

A household is on the call list if a notice has `no_number_left`, is still undelivered 24 hours before its `tell_by` (`appointment_near`) or at its own appointment (`missed`), or was confirmed only after it (`delivered_late`). So it is if a correction left a date untold (`date_untold`).

It's also listed as soon as no phone that received the whole notice is still approved for it (`number_withdrawn`). Leaving a phone out withdraws it, as does `approved:false`, but moving it to another gateway doesn't. A delivered notice stays `delivered`, and isn't sent again. Approving the phone again takes it off the list, as does a late receipt that completes it on another approved phone. From the appointment on, a withdrawal lists nothing new, and a delivered notice that's listed stays until CALLED or CANCEL.

Page through the list with `after`, and start again at the top for households that have joined or moved up since. The time grows in step with the list, and is a few seconds for 100,000 households.

## Trying a notice again

To see this, make a second notice. As staff:

    NOTICE {"id":"n2","household":"h1","template":"visit","appointment":"2030-04-18 09:30"}

Report that the household's only number is out of service. As the gateway:

    COLLECT
    RECEIPT {"notice":"n2","attempt":1,"part":1,"outcome":"unreachable"}

The household is now on the call list, with `no_number_left`, and RETRY takes it off again. As staff:

    CALLS
    RETRY {"notice":"n2"}

When a notice has `no_number_left`, RETRY brings back each approved number that was dropped as `out_of_tries` or `unreachable`, in the staff's order. Its phone leaves `dropped` and counts its `tries` from 0, on every gateway that it has been on. The number goes on with its missing parts under the same attempt, unless those no longer fit its gateway. Late receipts still count, except that an `unreachable` one drops nothing until that phone has been tried again. A number that's dropped as `does_not_fit` stays dropped.

The notice is `sending` again. It's due at once, or when ten minutes have passed since the first number's last try. It leaves the call list until its numbers run out again, and can then be retried again. But it's still listed from 24 hours before its `tell_by`, while only a withdrawn phone has it, or if it left a date untold, so check STATUS before you phone.

RETRY of a notice that's `sending` gets `OK` and changes nothing, so it's safe to repeat. An unknown notice is `missing`, and a replaced one is `exists`. Any other status is `bad`, as is a notice with no number to bring back.

## Moving or calling off an appointment

| When | Use |
|-|-|
| The date, the time or a detail has changed, or a missed, canceled or called-off appointment is booked again | MOVE |
| The appointment won't happen, and the household may have heard of it | CALLOFF |
| Staff have told the household what the latest notice says | CALLED |
| The household needs to be told nothing, as when a notice was made by mistake and never went out | CANCEL |

CANCEL sends nothing and lists nobody, so a household that has the notice will still come.

This moves the appointment of n1. As staff:

    TEMPLATE {"id":"moved","arabic":"{name}، تم نقل موعدكم من {old_date} إلى {date} الساعة {time}.","english":"{name}, your appointment of {old_date} has moved to {date} at {time}."}
    MOVE {"id":"m1","notice":"n1","template":"moved","appointment":"2030-03-28 11:00"}

In one step, MOVE or CALLOFF ends a notice and makes a *correction* for the same household. That can be replaced in turn, making a *chain*. A correction follows every rule of a notice, except as below.

- **What can be replaced.** MOVE takes any notice that isn't yet replaced. Its appointment must be ahead, and may equal the old one. A call-off keeps the replaced notice's appointment, and is `bad` if that isn't ahead or if that notice is a call-off. Repeating an accepted NOTICE, MOVE or CALLOFF gets `OK` and changes nothing, and any other use of its id is `exists`.
- **The replaced notice** is never sent or listed again, but its late receipts are recorded. RETRY, CALLED, CANCEL and any new MOVE or CALLOFF refuse it as `exists`, naming its replacement.
- **The text** uses the household's current languages and details, overridden by the replaced notice's own details and then by the request's. Those last two become the correction's own.
- **`{old_date}`, `{old_time}` and `{old_weekday}`** give the appointment of the latest earlier notice in the chain that was tried, or stood as CALLED when it was replaced, or else of the first. They override details of those names, which are ordinary details in NOTICE. A notice that was tried may not have arrived, so when you correct a correction, it's safest to say that every date given before is void.
- **Sending.** A gateway may still hold the old parts, so a correction isn't due until ten minutes after the last try of any earlier notice in its chain. It can be sent until its own appointment.
- **`tell_by`** is the earliest appointment in the chain, its own included, that was still ahead when the correction was made. For a plain notice, it's the appointment.

### Untold dates

A household may never have heard of the date that a correction moves or calls off, and may still expect an earlier one. The server can't know what they read, so it goes by one rule, when the correction is made:

- The *known notice* is the latest earlier one in the chain that was delivered or stood as CALLED, or else the first that was tried. There may be none. A correction with an untold date counts only if it stood as CALLED.
- The known notice's appointment is *untold* if it's ahead and the correction's text doesn't contain its date, as `{date}` writes it. Nothing is untold if the known notice is a call-off, or is the one being replaced.
- A correction with an untold date is listed at once, as `date_untold` unless another reason applies. It's sent as usual, and stays listed, even once delivered, until it's ended or replaced. Tell the household that its `untold` appointment is gone, and then send CALLED.

The rule has limits:

- It looks only for the date, and not at the time or at what the text says of it. A date that's written another way, or "every earlier date is void", doesn't count as told.
- It asks nothing of a text that directly replaces the known notice, so word that one with `{old_date}`.
- It follows one notice. The household may have read another that had no receipt, or missed one that was delivered, even to a phone that has since been withdrawn. A receipt that comes after the correction was made doesn't change the answer.
- A correction that was saved before this rule has no untold date. A CALLED on a notice that was replaced before then counts only if that notice was a correction that was never tried, and it changed the next one's `{old_date}`.

## Memory

Nothing is ever removed, and all of it is kept in memory. Allow 3 KB for each household with one notice like the one below, and 2 KB for each further notice or correction, so 300 MB for 100,000 households with one each. Longer texts and fallbacks take more. The limit is `STET_MEMORY`, as in `STET_MEMORY=2G`, or else the container's or the machine's memory.

Memory is full at three quarters of that limit. Writes that add data then get `down`, including new households, NOTICE and COLLECT, so notices stop going out. Nothing that was saved is lost, and STATUS still works, but a long call list may close the connection with no reply, even a little before memory is full. Restart the server with more memory to go on.

## What's proved, and what's only tested

The proofs start from a request that has been read, and end at the values that go into its reply. They trust the store and the Unicode and time zone libraries, and most say nothing of a request that panics. Some leave out a clock that's put back or is outside the years 2023 to 8999, or data that an older build saved. The comments beside the claims give that fine print.

These things are proved:

- **Splitting.** The parts rejoin to the exact text, no character is broken, and each part fits its gateway's limit.
- **Sending.** COLLECT hands over just the missing parts of a notice that's neither delivered nor ended, for an approved number. Its `send_before` allows nothing in quiet hours, after the appointment, or more than ten minutes after the try.
- **Tries.** A number's tries are at least ten minutes apart. It's dropped after three, and sooner only if it's unreachable or a character can't fit. Its count starts again only after RETRY, or if its parts no longer fit. A notice that's due is in its gateway's queue, and another gateway takes over only after it has been left there for an hour.
- **Bringing numbers back.** A raised limit brings back only the numbers that didn't fit that gateway. RETRY keeps every part that has arrived, and changes nothing if it's refused or finds the notice `sending`.
- **Delivery.** A notice becomes delivered only when every part has reached one approved phone. No command undoes a delivery, or removes or rewords a notice.
- **Calls.** The call list has just the households that need a call, in order and with the right reasons. Unless staff ended it, an undelivered notice needs a call from 24 hours before its `tell_by` or once it has no number left, and so does any correction that was saved with an untold date. Until its appointment, a notice also needs one if only withdrawn phones have it.
- **Corrections.** Each chain has exactly one notice that isn't replaced, and that one is collected only once the earlier ones can no longer be sent. In the 24 hours before any appointment in the chain, it has reached an approved phone, needs a call or was ended by staff.
- **Access.** A write's `OK` comes only after the store has taken it. Only a client that's logged in as staff reaches the staff's commands, and a gateway acts only under its own name.

The rest is only tested. That includes filling templates, ending parts between words, reading dates, working out `{old_date}` and untold dates, finding the first notice to take over, and how many notices a COLLECT gets. It also includes the protocol, checking tokens, the details in STATUS, that staff's valid requests are accepted, crashes, simultaneous clients and speed.

To check all of it, run `stet prove --thorough` and then `stet test --thorough --scripts`.

## The code

The program is in src/.

| Files | What they hold |
|-|-|
| main.stet, talk.stet, protocol.stet, access.stet, rejection.stet | These start the server, and handle each connection, its token and its errors. |
| staff.stet, corrections.stet, gateways.stet, reports.stet | These are the commands. drafting.stet has what NOTICE, MOVE and CALLOFF share. |
| state.stet, chains.stet | These have the stored tables, and the rules that every change has to keep. |
| queues.stet, call_list.stet, heard.stet | These find a gateway's next notice, who is to be called, and what a household has heard of a chain. |
| notices.stet, notices/, attempts.stet | These follow one notice on its way. Each file in notices/ has one job, such as receipts or RETRY. |
| orders.stet, households.stet, ids.stet | These describe what staff asked for, and whom it's for. |
| templates.stet, parts.stet, alphabets.stet | These fill a notice and split it. |
| jordan.stet, quiet_hours.stet, takeovers.stet | These work out local time, quiet hours, and when a gateway may take over. |

A module's tests are beside it, and share the set-up in helpers.tests. The tests in main.tests and scenes/ run the whole server on a simulated network, disk and clock. The scripts in test/ and slow/ run the built server through test/harness.py, and the one in slow/ has to be run by hand.
