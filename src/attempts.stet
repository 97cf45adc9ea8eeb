// An attempt is one split of a notice, sent to one number. Its parts mean nothing to any other
// attempt, which may have cut the text in different places.
import json { Json }
import server/store
import ./alphabets { Alphabet, Limits }
import ./households { Contact }
import ./parts

pub type PartState = sent | failed | delivered

pub data Part { body: Text, state: PartState = :sent }

pub data Attempt {
  contact: Contact,
  parts: List<Part>,
  tries: Size = 1,
  last_try: Moment? = none,  // Attempts that were saved before this was recorded have none.
  is_retried: Bool = false,  // Staff have given it new tries, by RETRY.
} where not parts.is_empty()

pub Attempt is store.Row { is_retried as "is_renewed" }

pub spec fn Attempt.bodies(self) -> [Text] { @parts.map(part => part.body) }

// A part as it goes to the phone, with its label.
pub data Message is Json { part: Size, alphabet: Alphabet, text: Text }

// Returns none if some character is too large for a part.
pub fn start(contact: Contact, text: Str, limits: Limits, now: Moment) -> Attempt? {
  require not text.is_empty()

  bodies = try parts.split(text, limits)
  Attempt { contact, parts: bodies.map(body => Part { body }), last_try: now }
}

// The ordinary next try, for the parts that are still missing.
pub fn Attempt.resend(edit self, now: Moment) {
  @tries += 1
  @last_try = now
  for edit part in @parts {
    if part.state is :failed { part.state = :sent }
  }
}

pub fn Attempt.reset_for_retry(edit self) {
  @tries = 0
  @is_retried = true
}

// This can become false if staff lower the gateway's limits. RETRY loses nothing that has arrived,
// so after it only the missing parts have to fit.
pub fn Attempt.fits(self, limits: Limits) -> Bool {
  claim result == @is_accepted(limits)

  prove every index, part in @parts {
    limits.accept(parts.label_for(index + 1, @parts.size) + part.body.bytes)
      == limits.have_room(parts.label_for(index + 1, @parts.size).size, part.body)
  } by {
    alphabets.label_counts_as_its_size(limits, parts.label_for(index + 1, @parts.size), part.body)
  }

  every index, part in @parts {
    (@is_retried and part.state is :delivered)
      or limits.allow(parts.label(index + 1, @parts.size).size, part.body)
  }
}

pub fn Attempt.missing_messages(self) -> List<Message> {
  claim @lacks_just(result)

  var messages = List<Message>()
  for index, part in @parts {
    // There's one message for each missing part so far.
    invariant messages.size == @parts[..index].count(earlier => earlier.state is not :delivered)

    if part.state is :delivered { continue }
    proof alphabets.label_keeps_alphabet(parts.label_for(index + 1, @parts.size), part.body)
    messages.push(Message {
      part: index + 1,
      alphabet: alphabets.alphabet_of(part.body),
      text: parts.label(index + 1, @parts.size) + part.body,
    })
  }

  messages
}

// Receipts come in any order, so a failure never undoes a delivery.
pub fn Attempt.record(edit self, index: Size, is_delivered: Bool) {
  require index < @parts.size

  if @parts[index].state is not :delivered {
    @parts[index].state = if is_delivered { :delivered } else { :failed }
  }
}

pub fn Attempt.is_complete(self) -> Bool { @parts.all(part => part.state is :delivered) }

// There's a message for each part that hasn't arrived, with its label, exact text and alphabet.
pub spec fn Attempt.lacks_just(self, messages: [Message]) -> Bool {
  messages.size == @parts.count(part => part.state is not :delivered)
    and (every i in 1..messages.size { messages[i - 1].part < messages[i].part })
    and every message in messages { @is_missing_part(message) }
}

spec fn Attempt.is_missing_part(self, message: Message) -> Bool {
  @parts.get(message.part - 1) is some(part)
    and part.state is not :delivered
    and message.text == parts.label_for(message.part, @parts.size) + part.body.bytes
    and message.alphabet == alphabets.alphabet_for(message.text)
}

pub spec fn Attempt.is_accepted(self, limits: Limits) -> Bool {
  every index, part in @parts {
    limits.accept(parts.label_for(index + 1, @parts.size) + part.body.bytes)
      or (part.state is :delivered and @is_retried)
  }
}
