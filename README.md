# Aid Notice Text Outbox

A TCP server that sends appointment notices in Arabic and English to households in Jordan. Staff supply templates, households and each gateway's size limits. The server fills the templates and splits them into numbered parts, which gateways collect and return receipts for. It retries missing parts, falls back to another approved number, and lists the households that need a call.

## Running it

    stet build
    export STAFF_TOKENS=rana:example-staff-token
    export GATEWAY_TOKENS=north:example-north-token,south:example-south-token
    tmp/main --listen 127.0.0.1:9000 --data data --quiet-hours 21:00-08:00

The last two options show their defaults. Each variable has `name:token` pairs, and a gateway's name is its id. Make real tokens from 16 random bytes. Connections aren't encrypted, so use a TLS proxy or a VPN to reach the server from other machines.

## A first notice

Connect with any line client, such as `nc 127.0.0.1 9000`. As staff:

    LOGIN {"token":"example-staff-token"}
    GATEWAY {"id":"north","limits":{"gsm7":160,"ucs2":70}}
    TEMPLATE {"id":"visit","arabic":"{name}، موعدكم يوم {weekday} {date} الساعة {time}.","english":"{name}, your appointment is on {weekday} {date} at {time}."}
    HOUSEHOLD {"id":"h1","details":{"name":{"arabic":"أمل","english":"Amal"}},"numbers":[{"phone":"+962700000001","gateway":"north","approved":true}]}
    NOTICE {"id":"n1","household":"h1","template":"visit","appointment":"2030-03-14 09:30"}

Then as the gateway, outside quiet hours:

    LOGIN {"token":"example-north-token"}
    COLLECT
    RECEIPT {"notice":"n1","attempt":1,"part":2,"outcome":"delivered"}
    RECEIPT {"notice":"n1","attempt":1,"part":1,"outcome":"delivered"}

COLLECT's reply is one line, which is wrapped here:

```
OK [{"notice":"n1","attempt":1,"phone":"+962700000001","send_before":"2027-01-06T18:00:00.000Z","parts":[
  {"part":1,"alphabet":"ucs2","text":"(1/2) أمل، موعدكم يوم الخميس 14/03/2030 الساعة 09:30.\nAmal, your "},
  {"part":2,"alphabet":"gsm7","text":"(2/2) appointment is on Thursday 14/03/2030 at 09:30."}]}]
```

## The protocol

A request is one line of UTF-8, with a verb and then a JSON object. The reply is `OK`, `OK` and some JSON, or `ERR code "message"`. A write is on disk before its `OK`. Fields in brackets are optional.

| Who | Verb | Fields | What it does |
|-|-|-|-|
| anyone | LOGIN | token | Has to come first. |
| staff | GATEWAY | id, limits | Saves the largest part that a gateway takes in `gsm7` and in `ucs2`, label included. |
| staff | TEMPLATE | id, arabic, english | Saves a template. `{date}`, `{time}` and `{weekday}` come from the appointment, and other placeholders from details. |
| staff | HOUSEHOLD | id, numbers, [details], [languages] | Saves a household, with its numbers in order of preference. A detail is a text, or one for each language. `languages` is `both` (the default), `arabic` or `english`. |
| staff | NOTICE | id, household, template, appointment, [details] | Fills a notice and queues it. The appointment is in Jordan's time. |
| staff | STATUS | notice | Shows its text, each part at each number, and its status: `sending`, `delivered`, `no_number_left`, `missed`, `called` or `canceled`. |
| staff | CALLS | [skip] | Lists the households to call, 100 at a time, earliest appointment first. |
| staff | CALLED, CANCEL | notice | Ends a notice that was told by phone or is no longer wanted. It's no longer sent or listed. |
| gateway | COLLECT | [max_notices] | Takes the missing parts of the notices that are due, 10 by default and 100 at most. |
| gateway | RECEIPT | notice, attempt, part, outcome | Reports a part as `delivered` or `failed`, or its number as `unreachable`. |

The error codes are `bad`, `missing`, `exists`, `down`, `denied` and `unknown`, and the last two close the connection. After `down` or no reply, send the request again.

A gateway should poll every minute or so. It sends each part as a message of its own, and drops any that it still holds at `send_before`.

## Retries and calls

Each number gets three tries, ten minutes apart, and a retry has only the missing parts. The next approved number then gets the whole notice, split for its own gateway. That happens at once if a number is `unreachable`. If a gateway leaves a notice uncollected for an hour, a number on another gateway takes over.

A household is on the call list if a notice has `no_number_left`, is still undelivered 24 hours ahead (`appointment_near`) or at the appointment (`missed`), or was confirmed only after it (`delivered_late`).

## What's proved

These are proved of each notice. Carrying requests to it, and its answers into replies, is only tested.

- A notice counts as delivered only when every part of one attempt, which goes to one number, has arrived. Sending a part doesn't count as its arrival, a receipt counts only for the part that it names, and nothing undoes a delivery.
- The parts rejoin to the exact text, and each release has just the missing ones, with the right labels.
- Each released part fits its gateway's limit. How its size is counted in each alphabet is only tested.
- A notice releases nothing in quiet hours, from its appointment on, or once it has ended. Converting the clock to Jordan's time is only tested, as is holding parts back if their time runs out while they're being saved.
- A notice goes only to a number on its own list of approved ones.
- From 24 hours before its appointment, an undelivered notice needs a call unless staff have ended it. Gathering those into the list is only tested.

Two rules are checked on every write, which isn't saved if it breaks one: an undelivered notice's list of numbers is its household's approved ones, and a notice is never removed or reworded.

The rest is only tested. That includes that a letter stays with its marks, filling templates, the timing of retries, finding the notices that are due, logging in, the protocol, simultaneous clients and recovery from crashes.

## The code

In src/, templates.stet fills a notice, and parts.stet and alphabets.stet split it. notices.stet and attempts.stet have the rules of delivery. staff.stet, gateways.stet and reports.stet are the commands, over the tables in state.stet, and talk.stet handles each connection.
