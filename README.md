# Aid Notice Text Outbox

A TCP server that sends appointment notices in Arabic and English to households in Jordan. Staff supply templates, households and each gateway's size limits. The server fills the templates and splits them into numbered parts, which gateways collect and return receipts for. It retries missing parts, falls back to another approved number, and lists the households that need a call. Staff can have a notice tried again, or move an appointment or call it off, and the household is told.

## Running it

    stet build
    export STAFF_TOKENS=rana:example-staff-token
    export GATEWAY_TOKENS=north:example-north-token,south:example-south-token
    tmp/main --listen 127.0.0.1:9000 --data data --quiet-hours 21:00-08:00

The last two options show their defaults. Each variable has `name:token` pairs, and a gateway's name is its id. Make real tokens from 16 random bytes. Connections aren't encrypted, so use a TLS proxy or a VPN to reach the server from other machines.

Nothing is ever removed, and all of it is kept in memory. Allow 3 KB for each household with one notice like the one below, and 2 KB for each further notice or correction, so 300 MB for 100,000 households with one each. Longer texts and fallbacks take more. The limit is `STET_MEMORY`, as in `STET_MEMORY=2G`, or else the container's or the machine's memory.

Memory is full at three quarters of that limit. Writes that add data then get `down`, including new households, NOTICE and COLLECT, so notices stop going out. Nothing that was saved is lost, and STATUS still works, but a long call list may close the connection with no reply, even a little before memory is full. Restart the server with more memory to go on.

## A first notice

Connect with any line client, such as `nc 127.0.0.1 9000`. As staff:

    LOGIN {"token":"example-staff-token"}
    GATEWAY {"id":"north","limits":{"gsm7":160,"ucs2":70}}
    TEMPLATE {"id":"visit","arabic":"{name}، موعدكم يوم {weekday} {date} الساعة {time}.","english":"{name}, your appointment is on {weekday} {date} at {time}."}
    HOUSEHOLD {"id":"h1","details":{"name":{"arabic":"أمل","english":"Amal"}},"numbers":[{"phone":"+962700000001","gateway":"north","approved":true}]}
    NOTICE {"id":"n1","household":"h1","template":"visit","appointment":"2030-03-14 09:30"}

Then as the gateway, outside quiet hours:

    LOGIN {"token":"example-north-token"}
    COLLECT
    RECEIPT {"notice":"n1","attempt":1,"part":2,"outcome":"delivered"}
    RECEIPT {"notice":"n1","attempt":1,"part":1,"outcome":"delivered"}

COLLECT's reply is one line, which is wrapped here:

```
OK [{"notice":"n1","attempt":1,"phone":"+962700000001","send_before":"2027-01-06T06:10:00.000Z","parts":[
  {"part":1,"alphabet":"ucs2","text":"(1/2) أمل، موعدكم يوم الخميس 14/03/2030 الساعة 09:30.\nAmal, your "},
  {"part":2,"alphabet":"gsm7","text":"(2/2) appointment is on Thursday 14/03/2030 at 09:30."}]}]
```

## The protocol

A request is one line of UTF-8, with a verb and then a JSON object. The reply is `OK`, `OK` and some JSON, or `ERR code "message"`. A write is on disk before its `OK`. Fields in brackets are optional.

| Who | Verb | Fields | What it does |
|-|-|-|-|
| anyone | LOGIN | token | Has to come first. |
| staff | GATEWAY | id, limits | Saves the largest part that a gateway takes in `gsm7` and in `ucs2`, label included. |
| staff | TEMPLATE | id, arabic, english | Saves a template. `{date}`, `{time}` and `{weekday}` come from the appointment, and other placeholders from details. |
| staff | HOUSEHOLD | id, numbers, [details], [languages] | Saves a household, with its numbers in order of preference. A detail is a text, or one for each language. `languages` is `both` (the default), `arabic` or `english`. |
| staff | NOTICE | id, household, template, appointment, [details] | Fills a notice and queues it. The appointment is in Jordan's time. |
| staff | MOVE | id, notice, template, appointment, [details] | Replaces `notice` with a correction, `id`, that has a new appointment. |
| staff | CALLOFF | id, notice, template, [details] | Replaces `notice` with a correction, `id`, that calls its appointment off. |
| staff | RETRY | notice | Gives a notice or correction that has `no_number_left` three new tries at each number. |
| staff | STATUS | notice | Shows its text, `kind` and `tell_by`, any `replaces` and `replaced_by`, each part at each number, and its status: `sending`, `delivered`, `no_number_left`, `missed`, `called`, `canceled` or `replaced`. |
| staff | CALLS | [after] | Lists the households to call, 100 at a time, earliest `tell_by` first. Each notice has its `reason`, `text`, `appointment`, `tell_by` and `kind`, which is `notice`, `move` or `calloff`. A correction that left a date untold has that appointment as `untold`. If there are more, the reply has a `next`, which is the next page's `after`. Only a request with no `after` gets the list's `total`. |
| staff | CALLED, CANCEL | notice | Ends a notice that was told by phone or is no longer wanted. It's no longer sent or listed, and the household is sent nothing about it. |
| gateway | COLLECT | [max_notices] | Takes the missing parts of the notices that are due, 10 by default and 100 at most. |
| gateway | RECEIPT | notice, attempt, part, outcome | Reports a part as `delivered` or `failed`, or its number as `unreachable`. |

The error codes are `bad`, `missing`, `exists`, `down`, `denied` and `unknown`, and the last two close the connection, as does any error before a successful LOGIN. After `down` or no reply, send the request again.

A gateway should poll every minute or so. It sends each part as a message of its own, and drops any that it still holds at `send_before`. That's at most ten minutes after the try, so it should collect only what it can send in that time, by setting `max_notices`. Parts that it drops have still used up a try.

## Moving or calling off an appointment

| When | Use |
|-|-|
| The date, the time or a detail has changed, or a missed, canceled or called-off appointment is booked again | MOVE |
| The appointment won't happen, and the household may have heard of it | CALLOFF |
| Staff have told the household what the latest notice says | CALLED |
| The household needs to be told nothing, as when a notice was made by mistake and never went out | CANCEL |

CANCEL sends nothing and lists nobody, so a household that has the notice will still come.

    TEMPLATE {"id":"moved","arabic":"{name}، تم نقل موعدكم من {old_date} إلى {date} الساعة {time}.","english":"{name}, your appointment of {old_date} has moved to {date} at {time}."}
    MOVE {"id":"m1","notice":"n1","template":"moved","appointment":"2030-03-28 11:00"}

In one step, MOVE or CALLOFF ends a notice and makes a *correction* for the same household. That can be replaced in turn, making a *chain*. A correction follows every rule of a notice, except as below.

- **What can be replaced.** MOVE takes any notice that isn't yet replaced. Its appointment must be ahead, and may equal the old one. A call-off keeps the replaced notice's appointment, and is `bad` if that isn't ahead or if that notice is a call-off. Repeating an accepted NOTICE, MOVE or CALLOFF gets `OK` and changes nothing, and any other use of its id is `exists`.
- **The replaced notice** is never sent or listed again, but its late receipts are recorded. RETRY, CALLED, CANCEL and any new MOVE or CALLOFF refuse it as `exists`, naming its replacement.
- **The text** uses the household's current languages and details, overridden by the replaced notice's own details and then by the request's. Those last two become the correction's own.
- **`{old_date}`, `{old_time}` and `{old_weekday}`** give the appointment of the latest earlier notice in the chain that was tried, or stood as CALLED when it was replaced, or else of the first. They override details of those names, which are ordinary details in NOTICE. A notice that was tried may not have arrived, so when you correct a correction, it's safest to say that every date given before is void.
- **Sending.** A gateway may still hold the old parts, so a correction isn't due until ten minutes after the last try of any earlier notice in its chain. It can be sent until its own appointment.
- **`tell_by`** is the earliest appointment in the chain, its own included, that was still ahead when the correction was made. For a plain notice, it's the appointment.

### Untold dates

A household may never have heard of the date that a correction moves or calls off, and may still expect an earlier one. The server can't know what they read, so it goes by one rule, when the correction is made:

- The *known notice* is the latest earlier one in the chain that was delivered or stood as CALLED, or else the first that was tried. There may be none. A correction with an untold date counts only if it stood as CALLED.
- The known notice's appointment is *untold* if it's ahead and the correction's text doesn't contain its date, as `{date}` writes it. Nothing is untold if the known notice is a call-off, or is the one being replaced.
- A correction with an untold date is listed at once, as `date_untold` unless another reason applies. It's sent as usual, and stays listed, even once delivered, until it's ended or replaced. Tell the household that its `untold` appointment is gone, and then send CALLED.

The rule has limits:

- It looks only for the date, and not at the time or at what the text says of it. A date that's written another way, or "every earlier date is void", doesn't count as told.
- It asks nothing of a text that directly replaces the known notice, so word that one with `{old_date}`.
- It follows one notice. The household may have read another that had no receipt, or missed one that was delivered, even to a phone that has since been withdrawn. A receipt that comes after the correction was made doesn't change the answer.
- A correction that was saved before this rule has no untold date. A CALLED on a notice that was replaced before then counts only if that notice was a correction that was never tried, and it changed the next one's `{old_date}`.

## Retries and calls

Each number gets three tries, ten minutes apart, and a retry has only the missing parts. The next approved number then gets the whole notice, split for its own gateway. That happens at once if a number is `unreachable`. If a gateway leaves a notice uncollected for an hour, a number on another gateway takes over. The notice has its place among that gateway's own as if it fell due when that gateway could first take it over, and on a tie the gateway's own go first.

A number is dropped as `does_not_fit` if its gateway's limits leave no room for some character. When GATEWAY raises either limit, those numbers come back, for every notice that's undelivered, not ended and before its appointment. Each takes its place in the staff's order, behind a number that's being tried, and goes on with its missing parts and its count of tries if its parts fit again. If the notice still can't fit, COLLECT drops the number again.

A household is on the call list if a notice has `no_number_left`, is still undelivered 24 hours before its `tell_by` (`appointment_near`) or at its own appointment (`missed`), or was confirmed only after it (`delivered_late`). So it is if a correction left a date untold (`date_untold`).

It's also listed as soon as no phone that received the whole notice is still approved for it (`number_withdrawn`). Leaving a number out withdraws it, as does `approved:false`, but moving it to another gateway doesn't. A delivered notice stays `delivered`, and isn't sent again. Approving the phone again takes it off the list, as does a late receipt that completes it on another approved phone. From the appointment on, a withdrawal lists nothing new, and a delivered notice that's listed stays until CALLED or CANCEL.

Page through the list with `after`, and start again at the top for households that have joined or moved up since. The time grows in step with the list, and is a few seconds for 100,000 households.

## Trying a notice again

    RETRY {"notice":"n1"}

When a notice has `no_number_left`, RETRY brings back each approved number that was dropped as `out_of_tries` or `unreachable`, in the staff's order. Each leaves `dropped` and counts its `tries` from 0, on every gateway that it has been on, and goes on with its missing parts under the same attempt, unless those no longer fit its gateway. Late receipts still count, except that an `unreachable` one drops nothing until that number has been tried again. A number that's dropped as `does_not_fit` stays dropped.

The notice is `sending` again. It's due at once, or when ten minutes have passed since the first number's last try. It leaves the call list until its numbers run out again, and can then be retried again. But it's still listed from 24 hours before its `tell_by`, while only a withdrawn phone has it, or if it left a date untold, so check STATUS before you phone.

RETRY of a notice that's `sending` gets `OK` and changes nothing, so it's safe to repeat. An unknown notice is `missing`, and a replaced one is `exists`. Any other status is `bad`, as is a notice with no number to bring back.

## What's proved

The proofs start from a request that has been read, and end at the values that go into its reply. They take the store and the Unicode and time zone libraries at their word. Most say nothing of a request that panics.

They count tries and drops for a phone on one gateway. So a phone that's moved to another gateway is a new number to them: it may get the whole notice at once. RETRY is the exception, and goes by the phone alone.

**Splitting**
- The parts rejoin to the exact text, none is empty, and none ends inside a character. What a character is comes from the Unicode library.
- Each part fits its gateway's limit with its label, by a count of GSM-7 and UCS-2 that shares nothing with the code.
- A split gives up only if some character doesn't fit alone, with the label that it would have if every character were a part. That parts are filled up, and end between words, is only tested.

**What COLLECT hands over**
- The notice is neither delivered nor ended, and the phone is approved for its household on that gateway.
- The parts are just the missing ones of a saved attempt, with the right labels and alphabets, and they fit.
- `send_before` is the earliest of the appointment, the start of quiet hours and ten minutes after the try, and no moment until then is quiet. That's proved for a clock in the years 2023 to 8999, with Jordan three hours ahead of UTC.
- Parts leave only after their try is saved, and only if the clock is then outside quiet hours and at most ten minutes before `send_before`, which is brought forward if the clock was put back. A correction's wait has to be over by that clock too. What a gateway does with them is up to it.

**Tries and queues**
- Approved numbers are tried in the order that staff gave, except that one keeps its turn from its first try until it's dropped, and another gateway may take over with the first of its own.
- A number gets three tries, at least ten minutes apart, even across a RETRY. It's dropped sooner only if it's `unreachable` or a character can't fit. Its count starts again only if its parts no longer fit or RETRY brings it back.
- A new notice is due at once, and a correction as soon as its wait is over. A notice that's due is in the queue of its number's gateway, whose limits are known, and the one that has waited longest is found first, unless another could be taken over before it fell due.
- Outside quiet hours, a gateway with a notice due in its queue gets at least one batch, unless it has expired or unsplittable ones to clear or take over, the save fails, or the batch is held back as above. Clearing those, and how many batches it gets, is only tested.
- Another gateway takes over only after a full hour of one gateway's turn, with no quiet moment in it. The first notice that's found to take over never waits behind one that fell due after it could be taken over. Finding that first one is only tested, as are when a gateway first had a number, and that a takeover's place is no earlier than it should be.
- While the turn stays with one gateway, no receipt or change of numbers puts the notice off, except to keep a number's tries ten minutes apart or to finish a correction's wait.
- A higher limit is saved only once that gateway's `does_not_fit` numbers are back, for every notice that's undelivered, not ended and before its appointment. GATEWAY touches no other notice. That it finishes when thousands of notices come back is only tested.
- Bringing those numbers back brings back no other, keeps their parts and tries, and cuts no wait short. A gateway that gets the turn back has its full hour.

**Trying again**
- RETRY is accepted just for a notice that's `sending`, or that has `no_number_left` and a number to bring back. If it's refused or finds the notice `sending`, nothing changes, and it never touches another notice. That a notice counts as `missed` from its appointment on, and so is refused, is only tested, as is which error a refusal gets.
- It brings back just the approved numbers that aren't dropped as `does_not_fit`, and the first in the staff's order has the turn. On every gateway, their tries are at 0, and only a `does_not_fit` drop is left. The notice is due at once, unless that number's ten minutes or a correction's wait isn't over. If the clock was put back to before a try, it may wait for another number's too.
- A phone whose tries RETRY cleared is tried again before it's dropped as `out_of_tries` or `unreachable`. From that try on, an `unreachable` receipt drops it.
- Parts that had arrived still count, under the same attempt. The whole notice is split again only if a part no longer fits. That this takes a missing part, and not one that has arrived, is proved just after the RETRY, and only tested once a receipt has come.
- Just after it, the notice needs a call only if its `tell_by` is past or at most 24 hours away, only a withdrawn phone has it, or it left a date untold.

**Delivery**
- A notice becomes delivered only when every part of one attempt has reached one number that's approved at that moment, and the last such receipt does deliver it. Reaching only a withdrawn number isn't a delivery.
- A receipt counts for just the part that it names. It's taken exactly when a try of that part was saved for that gateway, even if the reply never reached it, and otherwise gets one refusal that says nothing about the notice.

**The call list**
- A notice needs a call if staff haven't ended it, it didn't arrive before the appointment, and either its `tell_by` is past or at most 24 hours away, or no number is left.
- Until its appointment, a notice that staff haven't ended also needs a call if the whole of it has reached only phones that its household no longer approves. That leaves out withdrawals that an older build saved, and a clock that's put back from after the appointment. From the appointment on, no receipt changes whether a delivered notice is listed. That no HOUSEHOLD does is only tested.
- A correction that was saved with an untold date needs a call until staff end or replace it, and CALLS gives an `untold` for just those. Working out which date is untold is only tested.
- CALLS has each household with such a notice once, and no other household. Each comes with its approved phones, just those notices, and the right reasons, kinds and texts. The list is in order of each household's earliest `tell_by`, and then of its id. A page is the next 100 of it, and has a `next` just if more follow, which marks the last one's place. The order of a household's later notices, the dates and details shown beside the texts, and the time that it takes are only tested.

**Moves and call-offs**
- After any command, each chain has exactly one notice that isn't replaced, and all of its notices are for one household. That this holds through a crash, and with simultaneous clients, rests on the store and is only tested.
- A MOVE or CALLOFF that's refused, or whose id is taken, changes nothing. Telling a repeat from another use of the id is only tested.
- When a correction is collected, every other notice in its chain is replaced, and was last tried at least ten minutes before, so its `send_before` has come. That leaves out tries that an older build saved without their time. That the wait is no longer than that is only tested.
- In the 24 hours before any appointment in a chain, the latest notice has reached an approved phone, needs a call or was ended by staff. A phone that's withdrawn after a delivered notice's own appointment still counts as approved here. This leaves out a clock that's put back to before the correction was made. That `tell_by` is no earlier than it should be is only tested, as are a correction's details and its old date.

**Saved data**
- No command removes or rewords a notice or undoes a delivery, and an undelivered notice always has its household's approved numbers. These are also checked on every write, which isn't saved if it breaks one.
- A delivered notice has those numbers too, until its appointment or until staff end it, unless an older build left it with others.
- A write's `OK` comes only after the store has taken it. That it then survives a crash is only tested.
- Only a client that's logged in as staff reaches the staff's commands, and a gateway acts only under its own name. Checking its token is only tested.

The rest is only tested. That includes filling templates, reading dates, the protocol and its JSON, the details in STATUS, that each command passes on the real time, that `failed` and `unreachable` aren't mixed up on the way to a notice, the size of a change, simultaneous clients, and that staff's valid requests are accepted.

## The code

In src/, templates.stet fills a notice, and parts.stet and alphabets.stet split it. orders.stet has what staff asked for, notices.stet and attempts.stet have the rules of delivery, and chains.stet has what's proved of chains. call_list.stet finds who is to be called. staff.stet, corrections.stet, gateways.stet and reports.stet are the commands, over the tables in state.stet, and talk.stet handles each connection. The scripts in test/ and slow/ run the built server, and the one in slow/ has to be run by hand.
