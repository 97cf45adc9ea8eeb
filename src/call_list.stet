// Who is on the call list, and in what order. A *need* is a notice that needs a call, and a
// household is listed at the place of its first need. Reading the whole list visits each place just
// once.
import ./ids { Id }
import ./orders { Place, start_of_last_day }
import ./state { State }

pub spec fn needs_call_about(household: Id, id: Id, state: State, now: Moment) -> Bool {
  place_of_need(state, id, now)?.household == household
}

// A notice's place, if it needs a call.
pub spec fn place_of_need(state: State, id: Id, now: Moment) -> Place? {
  notice = try state.notices.row(id)
  if notice.needs_call(now) { notice.order.place() } else { none }
}

// A household's first need is at this place.
spec fn is_listed_at(state: State, place: Place, now: Moment) -> Bool {
  (any id: Id { place_of_need(state, id, now) == place }) and every id: Id {
    if place_of_need(state, id, now) is some(other) and other.household == place.household {
      place.tell_by <= other.tell_by
    }
  }
}

spec fn comes_after(place: Place, after: Place?) -> Bool {
  if after is some(last) { last < place } else { true }
}

// The household has a need at or before that place.
spec fn is_on_earlier_page(state: State, household: Id, after: Place?, now: Moment) -> Bool {
  any id: Id {
    place_of_need(state, id, now) is some(place)
      and place.household == household
      and not comes_after(place, after)
  }
}

// Each household that needs a call.
pub fn everyone(state: State, now: Moment) -> Set<Id> {
  claim every household: Id {
    result.has(household) == any id: Id { needs_call_about(household, id, state, now) }
  }

  Set.of(state.notices_to_call(now).map(id => place_of(state, id).household))
}

// The places of the next `count` households on the list, or of all that are left.
pub fn places_after(state: State, after: Place?, count: Size, now: Moment) -> List<Place> {
  claim result.size <= count
  claim every place in result {
    is_listed_at(state, place, now) and comes_after(place, after)
  }

  claim every i in 0..result.size {
    every j in 0..i { result[j] < result[i] }
  }

  // No household is forgotten: it's here, or it came earlier, or it comes after a full count.
  claim every id: Id {
    if place_of_need(state, id, now) is some(need_place) {
      (any place in result { place.household == need_place.household })
        or is_on_earlier_page(state, need_place.household, after, now)
        or (result.size == count and comes_after(need_place, result.last()))
    }
  }

  var listed = List<Place>(), passed = after
  while listed.size < count {
    invariant if after is some(start) { passed is some(last) and start <= last }
    invariant every place in listed {
      is_listed_at(state, place, now)
        and comes_after(place, after)
        and not comes_after(place, passed)
    }

    invariant every id: Id {
      if place_of_need(state, id, now) is some(need_place) and not comes_after(need_place, passed) {
        (any place in listed { place.household == need_place.household })
          or is_on_earlier_page(state, need_place.household, after, now)
      }
    }

    next = next_place(state, passed, now) else break
    if has_first_need_at(state, next, now) { listed.push(next) }
    passed = next
  }

  listed
}

// The next place that may have a need. Every notice that's in its last day has one, but after those
// only the early ones can. So a notice that's on its way is visited only in its last try's wait.
fn next_place(state: State, after: Place?, now: Moment) -> Place? {
  claim if result is some(next) { comes_after(next, after) }
  claim every id: Id {
    if place_of_need(state, id, now) is some(need_place) and comes_after(need_place, after) {
      result is some(next) and next <= need_place
    }
  }

  next = try next_among(:any_time, state, after)
  if start_of_last_day(next.tell_by) <= now { next } else { next_among(:early, state, after) }
}

// Of the notices that may come to need a call: all, or those that will before their last day.
type Pending = any_time | early

fn next_among(pending: Pending, state: State, after: Place?) -> Place? {
  claim if result is some(next) { comes_after(next, after) }
  claim every id: Id {
    every place: Place {
      if pending_at(pending, state, id) == place and comes_after(place, after) {
        result is some(next) and next <= place
      }
    }
  } by {
    match pending {
      :any_time => none_is_before_first(state, after, id, place)
      :early => none_is_before_first_early(state, after, id, place)
    }
  }

  proof first_comes_after(pending, state, after)
  place_of(state, try first_after(pending, state, after))
}

fn first_after(pending: Pending, state: State, after: Place?) -> Id? {
  match pending {
    :any_time => try state.notices.all_by(it => it.place).after(after).limit(1).keys().first()
    :early => try state.notices.all_by(it => it.early_place).after(after).limit(1).keys().first()
  }
}

spec fn pending_at(pending: Pending, state: State, id: Id) -> Place? {
  notice = try state.notices.row(id)
  from = try notice.call_from()
  if pending is :any_time or from < notice.order.tell_by() - 24h {
    notice.order.place()
  } else {
    none
  }
}

proof fn first_comes_after(pending: Pending, state: State, after: Place?) {
  claim if first_after(pending, state, after) is some(found) {
    pending_at(pending, state, found) is some(place) and comes_after(place, after)
  }
}

// The prover follows one index at a time, so each has its own lemma.
proof fn none_is_before_first(state: State, after: Place?, id: Id, place: Place) {
  require pending_at(:any_time, state, id) == place, comes_after(place, after)
  claim first_after(:any_time, state, after) is some(found)
    and pending_at(:any_time, state, found) is some(least)
    and least <= place
}

proof fn none_is_before_first_early(state: State, after: Place?, id: Id, place: Place) {
  require pending_at(:early, state, id) == place, comes_after(place, after)
  claim first_after(:early, state, after) is some(found)
    and pending_at(:early, state, found) is some(least)
    and least <= place
}

fn has_first_need_at(state: State, place: Place, now: Moment) -> Bool {
  claim result == is_listed_at(state, place, now)

  // These two tests are only for speed, so that a household's needs are gathered once.
  if not has_need_at(state, place, now) or has_need_before(state, place, now) { return false }
  notices_to_call_about(state, place.household, now).first() is some(id)
    and place_of(state, id) == place
}

fn has_need_at(state: State, place: Place, now: Moment) -> Bool {
  claim every id: Id {
    if place_of_need(state, id, now) == place { result }
  }

  ids = state.notices.all_with_key(it => it.household, (place.household, place.tell_by)).keys()
  ids.any(id => need_of(state, id, now) is not none)
}

// Looking backward stops at the household's previous need, however many it has.
fn has_need_before(state: State, place: Place, now: Moment) -> Bool {
  claim if result { not is_listed_at(state, place, now) }

  Place { tell_by, household } = place
  for row in state.notices.all_by(it => it.household).before((household, tell_by)).reversed() {
    other = place_of(state, row.key())
    if other.household != household { break }
    if other.tell_by < tell_by and need_of(state, row.key(), now) is not none { return true }
  }

  false
}

// A household's notices that need a call, by `tell_by` and then by how long they've needed it.
pub fn notices_to_call_about(state: State, household: Id, now: Moment) -> List<Id> {
  claim every id: Id {
    result.has(id) == needs_call_about(household, id, state, now)
  }

  claim if result.first() is some(id) {
    place_of_need(state, id, now) is some(place) and is_listed_at(state, place, now)
  }

  var needs = state.notices_of(household).filter_map(id => need_of(state, id, now))
  needs.sort_by(need => (need.tell_by, need.since))
  needs.map(need => need.id)
}

// A notice that has needed a call since some moment.
data Need { id: Id, tell_by: Moment, since: Moment }

fn need_of(state: State, id: Id, now: Moment) -> Need? {
  claim match result {
    some(need) => need.id == id and place_of_need(state, id, now)?.tell_by == need.tell_by
    none => place_of_need(state, id, now) is none
  }

  (tell_by, call_from) = state.notices.read(
    id,
    notice => (notice.order.tell_by(), notice.call_from()),
  ) else panic("the index has only notices that exist")
  since = try call_from
  if since <= now { Need { id, tell_by, since } } else { none }
}

fn place_of(state: State, id: Id) -> Place {
  state.notices.read(id, notice => notice.order.place())
    else panic("the index has only notices that exist")
}
