// One notice on its way to a household, and the rules for changing it. Nothing here waits or reads
// the clock, and other modules can't write a notice's fields.
import bytes
import server/store
import ./alphabets { Limits }
import ./attempts { Attempt }
import ./households { Contact, Phone }
import ./ids { Id }
import ./orders { Order, earliest_moment }
import ./parts
import ./quiet_hours { QuietHours }
import ./takeovers { gateway_wait, overdue_cutoff }

const max_tries = 3
const receipt_wait = 10m
pub const call_ahead = 24h

// Nothing recalls the parts that a gateway holds, so it may hold them only this long.
pub const max_hold = 10m

// Why a number is no longer tried.
pub type DropReason = out_of_tries | unreachable | does_not_fit
pub data Dropped { contact: Contact, reason: DropReason }

fn Dropped.is_unfit_on(self, gateway: Id) -> Bool {
  @reason is :does_not_fit and @contact.gateway == gateway
}

fn is_dropped(contact: Contact, dropped: [Dropped]) -> Bool {
  dropped.any(entry => entry.contact == contact)
}

// How staff ended a notice.
pub type Closure = called | canceled | replaced(Id)

pub type Notice {
  pub readonly order: Order,
  pub readonly text: Text,
  pub readonly contacts: List<Contact>,  // The household's approved numbers, while it follows them.
  pub readonly dropped: List<Dropped> = [],
  pub readonly attempts: List<Attempt> = [],
  latest: Contact? = none,   // Where the last release went.
  pub readonly due: Moment,  // Nothing is released before this.
  pub readonly delivered_at: Moment? = none,
  pub readonly closure: Closure? = none,
  has_expired: Bool = false,      // This takes it out of the gateways' queues.
  stays_withdrawn: Bool = false,  // Receipts came too late to take it off the call list.
  // For each gateway, the moment that staff first gave this notice a number on it, since it can't
  // take over before then. That's `earliest_moment` for the numbers that the notice began with. The
  // map is empty until the numbers first change.
  joined: Map<Id, Moment> = Map(),
} where not text.is_empty()
  // It counts as delivered only when every part has reached the same number.
  claim if @delivered_at is not none { is_whole_on_one_phone(@attempts) }

  // Each attempt's parts rejoin to the exact text.
  claim every attempt in @attempts { attempt.bodies().join("") == @text }

  // A number is out of tries after its third, and not before.
  // allow(slow-guard): a notice has only a few attempts and dropped numbers
  claim every attempt in @attempts {
    attempt.tries < 3 or (attempt.tries == 3 and is_out_of_tries(@dropped, attempt.contact))
  }

  // allow(slow-guard): as above
  claim every entry in @dropped {
    if entry.reason is :out_of_tries {
      any attempt in @attempts { attempt.contact == entry.contact and attempt.tries == 3 }
    }
  }

  // It isn't due within ten minutes of a try at a number that it may go to again. Just after RETRY,
  // a number behind the first needn't have waited yet, as a takeover is still an hour off.
  // allow(slow-guard): as above
  claim every attempt in @attempts {
    if attempt.last_try is some(tried) and is_open(attempt.contact, @contacts, @dropped) {
      tried + 10m <= @due
        or (tried <= @due
          and @latest is none
          and follows_open_number(attempt.contact, @contacts, @dropped))
    }
  }

  // Whatever changes, it isn't due at any number while an earlier notice's parts may be sent.
  claim @contacts.is_empty() or @order.not_before() <= @due

  // Nothing that staff or a receipt can do sends it to the back of its gateway's queue.
  claim every method except [release] { @keeps_its_place(old self) }

  // Only a release counts as a try, and only RETRY starts the count again.
  claim every method except [release] { @has_tries_of(old self) }
  claim every method except [release, retry] {
    every index, attempt in old @attempts { @attempts.get(index)?.tries == attempt.tries }
  }

  // A number that was tried keeps its turn for as long as it may be tried, and only a try gives
  // one.
  claim every method except [release, restore_numbers, retry] {
    @latest == old @latest or (@latest is none and old @latest is some(was) and not @may_try(was))
  }

  // A number that was dropped stays dropped, unless a higher limit or RETRY brings it back.
  claim every method except [restore_numbers, retry] { (old @dropped).is_prefix_of(@dropped) }

  // A phone that RETRY brought back, with its tries at 0, is tried again before it's dropped for
  // anything but a gateway's limits.
  claim every method {
    every entry in @dropped {
      (old @dropped).has(entry)
        or entry.reason is :does_not_fit
        or has_counted_try(@attempts, entry.contact.phone)
    }
  }

  // A new attempt breaks no character, and its parts are never cut again.
  claim every method {
    every index, attempt in @attempts {
      match (old @attempts).get(index) {
        some(earlier) => attempt.bodies() == earlier.bodies()
        none => parts.keep_whole(attempt.bodies(), parts.characters_of(@text))
      }
    }
  }

  // An attempt never moves to another number, so parts on different phones can't add up.
  claim every method {
    every index, attempt in old @attempts { @attempts.get(index)?.contact == attempt.contact }
  }

  // Only a release finds that it has expired.
  claim every method except [release] { @has_expired == old @has_expired }

  // Only a receipt can come too late.
  claim every method except [record] { @stays_withdrawn == old @stays_withdrawn }

  // Only staff end a notice.
  claim every method except [close] { @closure == old @closure }

  // Nothing undoes a delivery.
  claim every method {
    if old @delivered_at is not none { @delivered_at == old @delivered_at }
  }

  // Reaching only a withdrawn phone isn't a delivery.
  claim every method {
    if old @delivered_at is none and @delivered_at is not none {
      is_whole_on_approved_phone(@attempts, @contacts)
    }
  }

  // Only a change to the household changes the numbers, and nothing changes what was asked for.
  claim every method except [set_contacts] { @contacts == old @contacts }
  claim every method { identical(@order, old @order) and @text == old @text }

pub spec fn is_whole_on_approved_phone(sent: [Attempt], approved: [Contact]) -> Bool {
  any attempt in sent {
    (every part in attempt.parts { part.state is :delivered })
      and any contact in approved { contact.phone == attempt.contact.phone }
  }
}

spec fn is_whole_on_one_phone(sent: [Attempt]) -> Bool {
  any attempt in sent {
    every part in attempt.parts { part.state is :delivered }
  }
}

spec fn is_out_of_tries(dropped: [Dropped], contact: Contact) -> Bool {
  any entry in dropped { entry.contact == contact and entry.reason is :out_of_tries }
}

// The phone has been tried, on some gateway, since any RETRY that brought it back.
spec fn has_counted_try(sent: [Attempt], phone: Phone) -> Bool {
  any attempt in sent { attempt.contact.phone == phone and attempt.tries > 0 }
}

spec fn is_open(contact: Contact, approved: [Contact], dropped: [Dropped]) -> Bool {
  approved.has(contact) and every entry in dropped { entry.contact != contact }
}

// The staff's order puts another number that may be tried before this one.
spec fn follows_open_number(contact: Contact, approved: [Contact], dropped: [Dropped]) -> Bool {
  any index, other in approved {
    (every entry in dropped { entry.contact != other })
      and every earlier in 0..=index { approved[earlier] != contact }
  }
}

proof fn others_follow_first(contact: Contact, approved: [Contact], dropped: [Dropped]) {
  claim if approved.first_where(other => is_open(other, approved, dropped)) is some(first) {
    contact == first
      or not is_open(contact, approved, dropped)
      or follows_open_number(contact, approved, dropped)
  }
}

proof fn first_follows_none(approved: [Contact], dropped: [Dropped]) {
  claim if approved.first_where(other => is_open(other, approved, dropped)) is some(first) {
    not follows_open_number(first, approved, dropped)
  }
}

// It's due at `from`, unless it has to wait out the ten minutes of its chain's last try, or of some
// number's.
spec fn Notice.is_due_soonest(self, from: Moment) -> Bool {
  @due == from
    or (@due > from and @due == @order.not_before() and not @contacts.is_empty())
    or @due > from and any attempt in @attempts {
      is_open(attempt.contact, @contacts, @dropped)
        and attempt.last_try is some(tried)
        and @due == tried + 10m
    }
}

// The wait for receipts goes on or is cut short, and a new gateway's wait begins now.
spec fn Notice.is_rescheduled(self, earlier: Notice, ends_wait: Bool, now: Moment) -> Bool {
  @is_due_soonest(if ends_wait { min(earlier.due, now) } else { earlier.due })
    or (@turn() != earlier.turn() and earlier.due < now and @due == now)
}

// While the turn stays with one gateway, the notice isn't put off, except to wait out a try.
spec fn Notice.keeps_its_place(self, earlier: Notice) -> Bool {
  @turn() != earlier.turn() or @due <= earlier.due or @is_due_soonest(earlier.due)
}

// A gateway that has just got its turn isn't blamed for the time before.
spec fn Notice.starts_turn_afresh(self, earlier: Notice, now: Moment) -> Bool {
  @turn() is none or @turn() == earlier.turn() or @due >= now
}

spec fn tries_of(sent: [Attempt], index: Int) -> Int { sent.get(index)?.tries else 0 }

pub spec fn has_arrived(sent: [Attempt], attempt: Int, part: Int) -> Bool {
  0 <= attempt < sent.size
    and 0 <= part < sent[attempt].parts.size
    and sent[attempt].parts[part].state is :delivered
}

// This is the same notice as `earlier`, and it's still delivered if that was. Staff haven't ended
// it since, and if they had before, it hasn't been tried since.
pub spec fn Notice.continues(self, earlier: Notice) -> Bool {
  identical(@order, earlier.order)
    and @text == earlier.text
    and (earlier.delivered_at is none or @delivered_at == earlier.delivered_at)
    and @closure == earlier.closure
    and (@closure is none or @has_tries_of(earlier))
}

pub spec fn Notice.has_tries_of(self, earlier: Notice) -> Bool {
  @attempts.size == earlier.attempts.size
    and every index, attempt in @attempts { attempt.last_try == earlier.attempts[index].last_try }
}

// Each of its tries was at least ten minutes before this moment.
pub spec fn Notice.has_lapsed_by(self, moment: Moment) -> Bool {
  every attempt in @attempts {
    if attempt.last_try is some(tried) { tried + 10m <= moment }
  }
}

pub Notice is store.Row

pub fn Notice.new(order: Order, text: Str, contacts: [Contact], now: Moment) -> Notice {
  require not text.is_empty()
  claim result.contacts == contacts and identical(result.order, order)
  claim result.due == if contacts.is_empty() { now } else { max(now, order.not_before()) }
  claim result.attempts.is_empty() and result.dropped.is_empty()
  claim result.delivered_at is none and result.closure is none and not result.has_expired
  claim not result.stays_withdrawn

  Notice { order, text, contacts, due: end_of_chain_wait(now, order, contacts) }
}

// A correction waits until its chain's parts have lapsed. With no number to go to, it needs a call
// at once, and waits only when it's given one.
fn end_of_chain_wait(from: Moment, order: Order, contacts: [Contact]) -> Moment {
  if contacts.is_empty() { from } else { max(from, order.not_before()) }
}

// Roughly how many bytes it takes to save.
pub fn Notice.saved_size(self) -> Int {
  bytes.memory_size(self) else panic("a notice holds nothing that can't be measured")
}

// ## Whose turn it is

// The notice is still wanted, and this number is approved and hasn't been dropped.
pub spec fn Notice.may_try(self, contact: Contact) -> Bool {
  @delivered_at is none
    and @closure is none
    and not @has_expired
    and is_open(contact, @contacts, @dropped)
}

// It's this gateway's turn, or it has a number to try and the other has been silent for an hour.
pub spec fn Notice.is_due_for(self, gateway: Id, quiet: QuietHours, now: Moment) -> Bool {
  (@next_contact()?.gateway == gateway and @due <= now)
    or (overdue_cutoff(quiet, now) is some(cutoff) and @due <= cutoff and @has_route_by(gateway))
}

pub spec fn Notice.has_route_by(self, gateway: Id) -> Bool {
  any contact in @contacts { contact.gateway == gateway and @may_try(contact) }
}

pub fn Notice.remaining_contacts(self) -> List<Contact> {
  claim every contact: Contact { result.has(contact) == @may_try(contact) }

  if @delivered_at is not none or @closure is not none or @has_expired { return [] }
  @contacts.filter(contact => not is_dropped(contact, @dropped))
}

// A number keeps its turn until it's dropped.
pub fn Notice.next_contact(self) -> Contact? {
  claim match result {
    some(contact) => @may_try(contact)
    none => every contact in @contacts { not @may_try(contact) }
  }

  // It's the number that was tried last, or else the household's first choice of those left.
  claim if @latest is some(latest) and @may_try(latest) {
    result == latest
  } else {
    result == @contacts.first_where(contact => @may_try(contact))
  }

  remaining = @remaining_contacts()
  if @latest is some(latest) and remaining.has(latest) { return latest }
  try remaining.first()
}

// The gateway whose turn it is.
fn Notice.turn(self) -> Id? { @next_contact()?.gateway }

// This gateway has a number to try, but it's another's turn.
pub fn Notice.is_on_standby(self, gateway: Id) -> Bool {
  claim result == (@has_route_by(gateway) and @turn() != gateway)

  @turn() != gateway and @remaining_contacts().any(contact => contact.gateway == gateway)
}

// The start of the hour after which this gateway can take over. It's when the notice falls due, or
// an hour before the gateway had one of its numbers if that's later.
pub fn Notice.standby_since(self, gateway: Id) -> Moment {
  joined = @joined.get(gateway) else return @due
  max(@due, joined - gateway_wait)
}

fn Notice.contact_for(self, gateway: Id, quiet: QuietHours, now: Moment) -> Contact? {
  // If the notice is due, that number has waited out its last try.
  claim if result is some(contact) and @due <= now {
    every attempt in @attempts {
      if attempt.contact == contact and attempt.last_try is some(tried) { tried + 10m <= now }
    }
  }

  next = try @next_contact()
  proof first_follows_none(@contacts, @dropped)
  prove @latest is not none or not follows_open_number(next, @contacts, @dropped)
  if next.gateway == gateway { return next }
  if @due > try overdue_cutoff(quiet, now) { return none }
  try @remaining_contacts().first_where(contact => contact.gateway == gateway)
}

// ## Changing whose turn it is

// The fields that decide which number is next.
data Routing { contacts: List<Contact>, dropped: List<Dropped>, latest: Contact? }

fn Notice.routing(self) -> Routing {
  Routing { contacts: @contacts, dropped: @dropped, latest: @latest }
}

// Gives a notice its new routing, and makes it due at `from` or as soon after as its waits allow.
// If that passes the turn to another gateway, that one's hour begins no earlier than now.
//
// Each caller has its own limits on what it may change, so Notice's claims about every method are
// proved of the callers, and this isn't a method.
fn reroute(edit notice: Notice, take routing: Routing, from: Moment, now: Moment) {
  proved require every entry: Dropped {
    entry.reason is not :out_of_tries or routing.dropped.has(entry) == notice.dropped.has(entry)
  }

  turn = notice.turn()
  Routing { contacts, dropped, latest } = take routing
  has_new_contacts = contacts != notice.contacts
  notice.due = end_of_waits(from, notice.order, notice.attempts, contacts, dropped)
  notice.contacts = contacts
  notice.dropped = dropped
  notice.latest = latest

  // A phone that's approved again may have every part already, and then nobody has the turn.
  if has_new_contacts { notice.check_delivery(now) }
  if notice.turn() != turn { notice.due = max(notice.due, now) }
}

// A number that's approved again may have been tried a moment ago. This puts `from` off until each
// number that may still be tried has had its time for receipts.
fn end_of_waits(
  from: Moment,
  order: Order,
  sent: [Attempt],
  contacts: [Contact],
  dropped: [Dropped],
) -> Moment {
  // It's the earliest moment that's late enough.
  spec start = end_of_chain_wait(from, order, contacts)
  claim result >= start and every attempt in sent {
    if attempt.last_try is some(tried) and is_open(attempt.contact, contacts, dropped) {
      tried + 10m <= result
    }
  }

  claim result == start or any attempt in sent {
    is_open(attempt.contact, contacts, dropped)
      and attempt.last_try is some(tried)
      and result == tried + 10m
  }

  var end = end_of_chain_wait(from, order, contacts)
  for attempt in sent {
    is_remaining = contacts.has(attempt.contact) and not is_dropped(attempt.contact, dropped)
    if is_remaining and attempt.last_try is some(tried) { end = max(end, tried + receipt_wait) }
  }

  end
}

// ## Releasing parts

// Returns the index of the attempt whose missing parts this gateway is to send now, if any.
pub fn Notice.release(
  edit self,
  gateway: Id,
  limits: Limits,
  quiet: QuietHours,
  now: Moment,
) -> Size? {
  // Nothing is released during quiet hours or after the appointment, or once the notice has ended.
  claim if result is not none { not quiet.include(now) and now < old @order.appointment }
  claim if result is not none { old @delivered_at is none and old @closure is none }

  // A correction waits for the earlier notices in its chain.
  claim if result is not none { @order.not_before() <= now }

  // It goes to an approved number, by that number's gateway, in parts that fit.
  claim if result is some(index) {
    index < @attempts.size
      and (old @contacts).has(@attempts[index].contact)
      and @attempts[index].contact.gateway == gateway
      and @attempts[index].is_accepted(limits)
  }

  // Each release is counted as one try, at a number that hasn't been dropped.
  claim every index: Size {
    tries_of(@attempts, index)
      == tries_of(old @attempts, index) + if result == index { 1 } else { 0 }
  }

  claim if result is some(index) {
    every entry in old @dropped { entry.contact != @attempts[index].contact }
  }

  // Tries at one number are at least ten minutes apart, and the next is due after exactly ten.
  claim if result is some(index) {
    @attempts[index].last_try == now
      and @due == now + 10m
      and old @due <= now
      and every earlier in old @attempts {
        if earlier.contact == @attempts[index].contact and earlier.last_try is some(tried) {
          tried + 10m <= now
        }
      }
  }

  claim every index, earlier in old @attempts { result == index or @attempts[index] == earlier }

  // A number is sent the whole text again only if its last parts no longer fit. After RETRY, one of
  // those has to be missing.
  claim if result is some(index) and index >= old @attempts.size {
    last_attempt =
      (old @attempts).find_last_where(attempt => attempt.contact == @attempts[index].contact)
    if last_attempt is some(earlier) {
      not (old @attempts)[earlier].is_accepted(limits)
    } else {
      true
    }
  }

  // It drops a number only for its third try, or for a character that can't fit.
  claim every entry in @dropped[old @dropped.size..] {
    entry.contact.gateway == gateway and match entry.reason {
      :out_of_tries => result is not none
      :does_not_fit => parts.has_oversized_character(@text, limits)
      :unreachable => false
    }
  }

  // A gateway gets the parts just when they're due for it, unless they can't be made to fit.
  spec is_due = (old self).is_due_for(gateway, quiet, now)
  claim if result is not none { is_due }
  claim if is_due and not quiet.include(now) and now < @order.appointment {
    result is not none
      or (parts.has_oversized_character(@text, limits) and @dropped.size > old @dropped.size)
  }

  // It goes to the number whose turn it is, unless this gateway is taking over.
  claim if result is some(index)
      and (old self).next_contact() is some(next)
      and next.gateway == gateway {
    @attempts[index].contact == next
  }

  // A gateway that takes over uses the household's first choice of its own numbers.
  claim if result is some(index) and (old self).turn() != gateway {
    @attempts[index].contact
      == (old self).remaining_contacts().first_where(contact => contact.gateway == gateway)
  }

  // The number that was tried keeps its turn. If none was, it's put off only to wait out a try.
  claim match result {
    some(index) => @latest == @attempts[index].contact
    none => @latest == old @latest and (@due == old @due or (is_due and @is_due_soonest(now)))
  }

  claim @starts_turn_afresh(old self, now)
  claim if result is none and (old self).turn() != gateway { @keeps_its_place(old self) }

  // It leaves the queues at its appointment, and not before.
  claim @has_expired == (old @has_expired or now >= @order.appointment)

  // Sending a part doesn't make it count as arrived, or undo its arrival.
  claim @delivered_at == old @delivered_at
  claim every a: Int {
    every p: Int {
      has_arrived(@attempts, a, p) == has_arrived(old @attempts, a, p)
    }
  }

  if now >= @order.appointment { @has_expired = true }
  if @has_expired or quiet.include(now) or now < @due { return none }
  contact = try @contact_for(gateway, quiet, now)
  is_in_turn = @turn() == gateway

  index = resend_or_start(edit @attempts, contact, @text, limits, now) else {
    @dropped.push(Dropped { contact, reason: :does_not_fit })
    if is_in_turn {
      @due = end_of_waits(now, @order, @attempts, @contacts, @dropped)
    }

    return none
  }

  if @attempts[index].tries >= max_tries {
    @dropped.push(Dropped { contact, reason: :out_of_tries })
  }

  @latest = contact
  @due = now + receipt_wait
  index
}

fn resend_or_start(
  edit sent: List<Attempt>,
  contact: Contact,
  text: Str,
  limits: Limits,
  now: Moment,
) -> Size? {
  if sent.find_last_where(attempt => attempt.contact == contact) is some(index)
      and sent[index].fits(limits) {
    sent[index].resend(now)
    return index
  }

  sent.push(try attempts.start(contact, text, limits, now))
  sent.size - 1
}

// ## Receipts

// A part that `failed` is tried again. `unreachable` means that the number is out of service.
pub type Outcome = delivered | failed | unreachable

// A receipt counts however late it is, even if the notice has moved on to another number.
pub fn Notice.record(edit self, attempt: Size, part: Size, outcome: Outcome, now: Moment) {
  require attempt < @attempts.size and part < @attempts[attempt].parts.size

  // A part has arrived exactly if it had before, or if this receipt says so.
  claim every a: Int {
    every p: Int {
      has_arrived(@attempts, a, p)
        == (has_arrived(old @attempts, a, p)
          or (a == attempt and p == part and outcome is :delivered))
    }
  }

  // The last part to reach an approved phone delivers the notice, and no other receipt does.
  claim if old @delivered_at is none {
    if is_whole_on_approved_phone(@attempts, @contacts) {
      @delivered_at == now
    } else {
      @delivered_at is none
    }
  }

  // From the appointment on, it doesn't change why a delivered notice is listed, or whether it is.
  claim if now < @order.appointment {
    @stays_withdrawn == old @stays_withdrawn
  } else {
    old @delivered_at is none or @went_astray() == (old self).went_astray()
  }

  // It ends the wait only if it drops the number that's being tried.
  spec drops =
    outcome is :unreachable and has_counted_try(old @attempts, old @attempts[attempt].contact.phone)
  spec ends_wait = drops and old @latest == old @attempts[attempt].contact
  claim @is_rescheduled(old self, ends_wait, now)
  claim @starts_turn_afresh(old self, now)

  // It drops a number just if it says that it's unreachable, and RETRY isn't still to try it again.
  claim every entry in @dropped[old @dropped.size..] {
    drops and entry.contact == @attempts[attempt].contact
  }

  claim if drops {
    any entry in @dropped { entry.contact == @attempts[attempt].contact }
  }

  if now >= @order.appointment and @delivered_at is not none { @stays_withdrawn = @is_withdrawn() }
  @attempts[attempt].record(part, outcome is :delivered)
  if outcome is :unreachable { @drop_unreachable(@attempts[attempt].contact, now) }
  @check_delivery(now)
}

fn Notice.drop_unreachable(edit self, contact: Contact, now: Moment) {
  if @is_owed_a_try(contact.phone) { return }

  var routing = @routing()
  routing.dropped.push_unique(Dropped { contact, reason: :unreachable })
  if @latest == contact {
    routing.latest = none
    reroute(edit self, routing, min(@due, now), now)
  } else if @contacts.first_where(other => not is_dropped(other, @dropped)) == contact {
    reroute(edit self, routing, @due, now)
  } else {
    @dropped = routing.dropped  // It wasn't next, so neither the turn nor the wait changes.
  }
}

// RETRY has brought this phone back and it hasn't been tried since, so any receipt from it is for a
// try that staff have already written off.
fn Notice.is_owed_a_try(self, phone: Phone) -> Bool {
  @attempts.all(attempt => attempt.contact.phone != phone or attempt.tries == 0)
}

// A phone whose approval was withdrawn may be a stranger's, so reaching it doesn't count.
fn Notice.check_delivery(edit self, now: Moment) {
  if @has_reached_household() and @delivered_at is none { @delivered_at = now }
}

fn Notice.has_reached_household(self) -> Bool {
  claim result == is_whole_on_approved_phone(@attempts, @contacts)

  @attempts.any(attempt => attempt.is_complete() and @is_approved(attempt.contact.phone))
}

fn Notice.is_approved(self, phone: Phone) -> Bool {
  @contacts.any(contact => contact.phone == phone)
}

// ## Changes by staff

// Whether a change to the household's numbers applies to it. Once it's delivered, they only decide
// whether it needs a call, and that's settled at the appointment.
pub fn Notice.follows_numbers(self, now: Moment) -> Bool {
  @delivered_at is none or (@closure is none and now < @order.appointment)
}

pub fn Notice.set_contacts(edit self, contacts: [Contact], now: Moment) {
  claim @contacts == contacts and @attempts == old @attempts and @dropped == old @dropped

  // The wait goes on if the number that's being tried is still approved, and otherwise ends.
  spec goes_on = contacts == old @contacts or (old @latest is some(latest) and contacts.has(latest))
  claim @is_rescheduled(old self, not goes_on, now)
  claim @starts_turn_afresh(old self, now)

  // Approving a phone again delivers the notice if every part has already reached it.
  claim if old @delivered_at is none and contacts != old @contacts {
    if is_whole_on_approved_phone(@attempts, contacts) {
      @delivered_at == now
    } else {
      @delivered_at is none
    }
  }

  if contacts == @contacts { return }
  note_gateways(edit @joined, @contacts, earliest_moment)
  note_gateways(edit @joined, contacts, now)

  var routing = Routing { ..@routing(), contacts }
  if @latest is some(latest) and contacts.has(latest) {
    reroute(edit self, routing, @due, now)
  } else {
    routing.latest = none
    reroute(edit self, routing, min(@due, now), now)
  }
}

fn note_gateways(edit joined: Map<Id, Moment>, contacts: [Contact], since: Moment) {
  for contact in contacts { _ = joined.get_or_insert(contact.gateway, since) }
}

// The gateways whose limits cost it a number, if it's neither delivered nor ended.
pub fn Notice.unfit_gateways(self) -> List<Id> {
  claim every gateway: Id { result.has(gateway) == @is_stopped_by(gateway) }

  if @delivered_at is not none or @closure is not none { return [] }
  @dropped.filter(entry => entry.reason is :does_not_fit).map(entry => entry.contact.gateway)
}

pub spec fn Notice.is_stopped_by(self, gateway: Id) -> Bool {
  opaque
  @delivered_at is none and @closure is none and any entry in @dropped {
    entry.contact.gateway == gateway and entry.reason is :does_not_fit
  }
}

// Brings back the numbers that didn't fit this gateway's limits.
pub fn Notice.restore_numbers(edit self, gateway: Id, now: Moment) {
  // They all come back, with their parts and tries, and no other number does.
  claim not @is_stopped_by(gateway) and @attempts == old @attempts
  claim every entry: Dropped {
    @dropped.has(entry)
      == ((old @dropped).has(entry)
        and (entry.contact.gateway != gateway or entry.reason is :unreachable | :out_of_tries))
  }

  // A number that's being tried keeps its turn. Otherwise the staff's order decides.
  claim if old @latest is some(latest) and (old self).may_try(latest) {
    @next_contact() == latest
  } else {
    @next_contact() == @contacts.first_where(contact => @may_try(contact))
  }

  // No wait is cut short, and a gateway that gets the turn back has its full hour.
  claim @due >= old @due and @is_rescheduled(old self, false, now)
  claim @starts_turn_afresh(old self, now)

  var routing = @routing()
  if @dropped.any(entry => entry.is_unfit_on(gateway) and entry.contact == @latest) {
    routing.latest = none  // It lost its turn when it was dropped.
  }

  routing.dropped.retain(entry => not entry.is_unfit_on(gateway))
  reroute(edit self, routing, @due, now)
}

// The approved numbers that RETRY would bring back, in the staff's order.
pub fn Notice.numbers_to_retry(self) -> List<Contact> {
  claim every contact: Contact { result.has(contact) == @can_retry_number(contact) }
  claim result.first() == @contacts.first_where(contact => @can_retry_number(contact))

  if @has_expired { return [] }
  @contacts.filter(contact => {
    not @dropped.any(entry => entry.contact == contact and entry.reason is :does_not_fit)
  })
}

// RETRY would bring back this phone on this gateway.
pub spec fn Notice.can_retry_number(self, contact: Contact) -> Bool {
  not @has_expired and @contacts.has(contact) and every entry in @dropped {
    entry.contact != contact or entry.reason is :out_of_tries | :unreachable
  }
}

// RETRY would bring back this phone on some gateway, and so clears its tries on all of them.
spec fn Notice.can_retry_phone(self, phone: Phone) -> Bool {
  any contact in @contacts { contact.phone == phone and @can_retry_number(contact) }
}

// Gives those numbers three new tries at their missing parts.
pub fn Notice.retry(edit self, now: Moment) {
  require @status(now) is :no_number_left and not @numbers_to_retry().is_empty()

  // Just those phones come back, on every gateway, each with its count at 0. Only a drop for a
  // gateway's limits stays. Every attempt keeps its parts.
  claim every entry: Dropped {
    @dropped.has(entry)
      == ((old @dropped).has(entry)
        and (entry.reason is :does_not_fit or not (old self).can_retry_phone(entry.contact.phone)))
  }

  claim @attempts.size == old @attempts.size and every index, earlier in old @attempts {
    @attempts[index]
      == if (old self).can_retry_phone(earlier.contact.phone) {
        Attempt { ..earlier, tries: 0, is_retried: true }
      } else {
        earlier
      }
  }

  // It's sending, and the first of them in the staff's order has the turn.
  claim @status(now) is :sending and @delivered_at is none
  claim @next_contact() == @contacts.first_where(contact => (old self).can_retry_number(contact))

  // It's due at once, unless a wait isn't over. Then it's that number's, if the clock is right.
  claim @is_due_soonest(now)
  claim if (every attempt in @attempts { (attempt.last_try else now) <= now })
      and @due > max(now, @order.not_before()) {
    any attempt in @attempts {
      attempt.contact == @next_contact() and attempt.last_try is some(tried) and @due == tried + 10m
    }
  }

  // It leaves the call list, unless the household would then be forgotten.
  claim @needs_call(now)
    == (now >= @order.tell_by() - 24h or (old self).went_astray() or @order.untold() is not none)

  returning = @numbers_to_retry()
  phones = returning.map(contact => contact.phone)
  prove every phone: Phone { phones.has(phone) == (old self).can_retry_phone(phone) }
  reset_attempts(edit @attempts, phones)
  @dropped.retain(entry => entry.reason is :does_not_fit or not phones.has(entry.contact.phone))
  @latest = none
  prove every contact: Contact {
    is_open(contact, @contacts, @dropped) == returning.has(contact)
  }

  prove @contacts.first_where(contact => is_open(contact, @contacts, @dropped)) == returning[0]
  prove every contact in returning {
    contact == returning[0] or follows_open_number(contact, @contacts, @dropped)
  } by {
    others_follow_first(contact, @contacts, @dropped)
  }

  // The numbers behind the first wait when their turn comes. If the clock was put back, an hour
  // from now may be too soon for a takeover, so they wait now.
  is_put_back = @attempts.any(attempt => attempt.last_try is some(tried) and now < tried)
  waiting = if is_put_back { returning[..] } else { returning.first_items(1) }
  @due = end_of_waits(now, @order, @attempts, waiting, @dropped)
  prove @next_contact() == returning[0]
}

fn reset_attempts(edit sent: List<Attempt>, phones: [Phone]) {
  claim sent.size == old sent.size and every index, earlier in old sent {
    sent[index]
      == if phones.has(earlier.contact.phone) {
        Attempt { ..earlier, tries: 0, is_retried: true }
      } else {
        earlier
      }
  }

  for edit attempt in sent {
    if phones.has(attempt.contact.phone) { attempt.reset_for_retry() }
  }
}

pub fn Notice.close(edit self, closure: Closure) { @closure = closure }

// ## Replacing it

pub fn Notice.replaced_by(self) -> Id? {
  if @closure is some(:replaced(id)) { id } else { none }
}

// The appointment of the latest notice in its chain that was tried or told by phone, or else of the
// first. A mistyped date that never went out is passed over.
pub fn Notice.announced_appointment(self) -> Moment {
  if not @attempts.is_empty() or @closure is some(:called) { return @order.appointment }
  @order.correction?.old_appointment else @order.appointment
}

// Ten minutes after the last try of this notice, or of an earlier one in its chain.
pub fn Notice.parts_lapse_at(self, now: Moment) -> Moment {
  claim @order.not_before() <= result and @has_lapsed_by(result)

  var end = @order.not_before()
  for attempt in @attempts {
    tried = attempt.last_try else min(@due, now)  // An older build's try was no later than this.
    end = max(end, tried + max_hold)
  }

  end
}

// ## Where it stands

pub type Status = sending | delivered | no_number_left | missed | called | canceled | replaced

pub fn Notice.status(self, now: Moment) -> Status {
  claim if result is :delivered { is_whole_on_one_phone(@attempts) }
  claim (result is :delivered) == (@delivered_at is not none and @closure is none | some(:called))
  claim (result is :replaced) == (@closure is some(:replaced(_)))

  if @replaced_by() is not none { return :replaced }
  if @closure is some(:canceled) { return :canceled }
  if @delivered_at is not none { return :delivered }
  if @closure is some(:called) { return :called }
  if now >= @order.appointment { return :missed }
  if @next_contact() is none and now >= @due { :no_number_left } else { :sending }
}

fn Notice.is_withdrawn(self) -> Bool {
  claim result == @went_astray()

  @stays_withdrawn
    or (@attempts.any(attempt => attempt.is_complete()) and not @has_reached_household())
}

// When the household goes on the call list if nothing changes, or none if it needs no call.
pub fn Notice.call_from(self) -> Moment? {
  claim every now: Moment { @needs_call(now) == (result is some(from) and from <= now) }

  if @closure is not none { return none }

  // These are listed even if the clock is put back.
  if @is_withdrawn() or @order.untold() is not none { return earliest_moment }
  if @delivered_at is some(arrival) and arrival < @order.appointment { return none }

  last_day = @order.tell_by() - call_ahead
  if @next_contact() is none { min(@due, last_day) } else { last_day }
}

pub type CallReason =
  | no_number_left
  | appointment_near
  | missed
  | delivered_late
  | number_withdrawn
  | date_untold

pub fn Notice.call_reason(self, now: Moment) -> CallReason? {
  // No household is forgotten, whatever the gateways did or didn't do.
  claim if (now >= @order.appointment - 24h or now >= @order.tell_by() - 24h)
      and @delivered_at is none {
    result is not none or @closure is not none
  }

  claim if @delivered_at is some(arrival) and arrival < @order.appointment {
    result is none or @went_astray() or @order.untold() is not none
  }

  // A household that may expect a date that's gone is listed until staff end the correction.
  claim if @order.untold() is not none { (result is none) == (@closure is not none) }

  // It's on the list just when it needs a call, and with the right reason.
  claim (result is not none) == @needs_call(now)
  claim result is none or result == @reason_to_call(now)

  if now < try @call_from() { return none }
  if @delivered_at is some(arrival) {
    if @is_withdrawn() { return :number_withdrawn }
    return if arrival >= @order.appointment { :delivered_late } else { :date_untold }
  }

  if now >= @order.appointment { return :missed }
  if @status(now) is :no_number_left { return :no_number_left }
  if now >= @order.tell_by() - call_ahead { return :appointment_near }
  if @is_withdrawn() { :number_withdrawn } else { :date_untold }
}

// Staff haven't ended it. Either it went astray or left a date untold, or it didn't arrive before
// the appointment and time or numbers have run out.
pub spec fn Notice.needs_call(self, now: Moment) -> Bool {
  arrived_in_time = @delivered_at is some(arrival) and arrival < @order.appointment
  has_run_out = now >= @order.tell_by() - 24h or @has_no_number_left(now)
  @closure is none
    and (@went_astray() or @order.untold() is not none or (not arrived_in_time and has_run_out))
}

// The only phones that have the whole of it aren't the household's, or that was so at the
// appointment.
spec fn Notice.went_astray(self) -> Bool {
  @stays_withdrawn
    or (is_whole_on_one_phone(@attempts) and not is_whole_on_approved_phone(@attempts, @contacts))
}

// There's nothing more to try, and the wait for the last try's receipts is over.
spec fn Notice.has_no_number_left(self, now: Moment) -> Bool {
  now >= @due and every contact in @contacts { not @may_try(contact) }
}

pub spec fn Notice.reason_to_call(self, now: Moment) -> CallReason {
  if @delivered_at is some(arrival) {
    if @went_astray() { return :number_withdrawn }
    return if arrival < @order.appointment { :date_untold } else { :delivered_late }
  }

  if now >= @order.appointment { return :missed }
  if @has_no_number_left(now) { return :no_number_left }
  if now >= @order.tell_by() - 24h { return :appointment_near }
  if @went_astray() { :number_withdrawn } else { :date_untold }
}
