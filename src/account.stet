// The player's account: the events that they have told, in the order in which they're acted out.
part account_gathering, account_orders, account_proofs, account_refitting

import ./animals { Animal }
import ./ground { Cell, Place }
import ./itinerary { Itinerary, Leg, LooseLeg, Places }
import ./statement { Clause, Statement }
import ./story { Event, Trail }
import ./told_orders { Order, Orders }

pub type Account { pub readonly events: List<Event> = [], orders: Orders = Orders() }

// Why a statement doesn't fit with the rest of the account.
pub type Misfit =
  | already_there(Animal, Place)
  | elsewhere(Animal, actual: Place, said: Place)
  | moves_pause(Animal, Place)

pub fn Misfit.message(self) -> Text {
  match self {
    :already_there(animal, place) => "The {animal.name} would already be at the {place.name}."
    :elsewhere(animal, actual, said) =>
      "By your account the {animal.name} is at the {actual.name} then, not the {said.name}."
    :moves_pause(animal, place) =>
      "That would move the {animal.name}'s pause away from the {place.name}."
  }
}

pub fn Account.new() -> Account { Account {} }

// An event and where it leaves its animal. A pause at the oak is no stand-in for one at the log.
pub data Deed { event: Event, place: Place }

pub spec fn is_told_at(events: [Event], at: Int, deed: Deed) -> Bool {
  0 <= at < events.size
    and events[at] == deed.event
    and story.place_after(events[..at + 1], deed.event.animal) == deed.place
}

pub spec fn times_told(events: [Event], deed: Deed) -> Int {
  range_list(0, events.size).count(at => is_told_at(events, at, deed))
}

pub spec fn keeps_all(before: [Event], after: [Event]) -> Bool {
  every deed: Deed { times_told(after, deed) >= times_told(before, deed) }
}

pub spec fn times_in(events: [Event], event: Event) -> Int { events.count(other => other == event) }

// Whether every event is still there, wherever that is, and none was added that no clause names.
pub spec fn adds_only(before: [Event], clauses: [Clause], after: [Event]) -> Bool {
  every event: Event {
    0
      <= times_in(after, event) - times_in(before, event)
      <= clauses.count(clause => clause.event == event)
  }
}

// Whether rewording the event at `at` has lost no other. A pause may change its place only if the
// replacement alone moves it.
pub spec fn keeps_others(before: [Event], at: Int, told: Statement, after: [Event]) -> Bool {
  if at < 0 or at >= before.size { return false }
  clause = told.clauses.get(stand_in(before, at, told)) else return false
  replaced = before.with_item_at(at, clause.event)
  every deed: Deed {
    times_told(after, deed) >= range_list(0, before.size).count(
      other => other != at and is_told_at(before, other, deed) and is_told_at(replaced, other, deed)
    )
  }
}

// Whether the clause's event is at this position, and starts where the clause says.
pub spec fn is_meant_at(events: [Event], at: Int, clause: Clause) -> Bool {
  0 <= at < events.size
    and events[at] == clause.event
    and (clause.start is none
      or clause.start == story.place_after(events[..at], clause.event.animal))
}

// Whether each clause has an event of its own among these, and those are in the clauses' order.
pub spec fn bears_out(events: [Event], clauses: [Clause]) -> Bool {
  bears_out_from(events, 0, clauses)
}

// Whether the events bear the clauses out, with the one at `at` as the clause at `index`.
pub spec fn bears_out_at(events: [Event], at: Int, clauses: [Clause], index: Int) -> Bool {
  0 <= index < clauses.size
    and is_meant_at(events, at, clauses[index])
    and bears_out(events[..at], clauses[..index])
    and bears_out_from(events, at + 1, clauses[index + 1..])
}

// Like `bears_out`, but only the events from `start` on count.
pub spec fn bears_out_from(events: [Event], start: Int, clauses: [Clause]) -> Bool {
  clause = clauses.last() else return true
  if events.is_empty() or events.size <= start { return false }
  earlier = events[..events.size - 1]
  bears_out_from(earlier, start, clauses)
    or (is_meant_at(events, earlier.size, clause)
      and bears_out_from(earlier, start, clauses[..clauses.size - 1]))
}

// Whether the clauses could simply happen next: each starts where its animal then is, and none
// sends it to that same place.
pub spec fn can_follow(events: [Event], clauses: [Clause]) -> Bool {
  longer = events + clauses.map(clause => clause.event)
  every index, clause in clauses {
    is_meant_at(longer, events.size + index, clause)
      and not goes_nowhere(longer, events.size + index)
  }
}

pub spec fn goes_nowhere(events: [Event], at: Int) -> Bool {
  0 <= at < events.size
    and events[at].action is :went(_, to)
    and to == story.place_after(events[..at], events[at].animal)
}

// Works a statement into the account, and returns the position of its last event.
pub fn Account.tell(edit self, told: Statement) -> Size {
  claim if fails { identical(self, old self) }

  // It's acted out as it was said, nothing that was told is lost, and nothing is made up.
  claim if succeeds { bears_out(@events, told.clauses) }
  claim keeps_all(old @events, @events)
  claim adds_only(old @events, told.clauses, @events)

  // A statement of what happened next is accepted, and goes at the end.
  claim if not told.is_ordering and can_follow(old @events, told.clauses) {
    succeeds and @events == old @events + told.clauses.map(clause => clause.event)
  }

  // An order that's already true is accepted, and changes no event.
  claim if told.is_ordering
      and bears_out(old @events, told.clauses)
      and not told.clauses.is_empty() {
    succeeds and @events == old @events
  }

  if told.is_ordering and find_in_order(told.clauses, @events, 0) is some(positions) {
    @orders.add(positions)
    return positions[positions.size - 1]
  }

  @revise(entries_of(@events), told)
}

// Like `tell`, but one of the statement's events takes the place of the event at this position.
pub fn Account.reword(edit self, at: Size, told: Statement) -> Size {
  require at < @events.size and not told.clauses.is_empty()

  claim if fails { identical(self, old self) }
  claim if succeeds { bears_out(@events, told.clauses) }
  claim if succeeds { keeps_others(old @events, at, told, @events) }
  claim if succeeds {
    adds_only((old @events)[..at] + (old @events)[at + 1..], told.clauses, @events)
  }

  // An order that's already true, of the event as it stands, is accepted and changes no event.
  claim every index in 0..told.clauses.size {
    if told.is_ordering and bears_out_at(old @events, at, told.clauses, index) {
      succeeds and @events == old @events
    }
  }

  index = stand_in(@events, at, told)
  var replaced = copy @events
  replaced[at] = told.clauses[index].event
  prove if bears_out_at(@events, at, told.clauses, index) { replaced == @events }
  if told.is_ordering and find_around(told.clauses, index, replaced, at) is some(positions) {
    check_journeys(@events, replaced)
    proof both_sides_are_borne_out(replaced, at, told.clauses, index)
    @events = replaced
    @orders.add(positions)
    return positions[positions.size - 1]
  }

  var entries = entries_of(@events)
  entries[at] = Entry { event: told.clauses[index].event, clause: index, origin: at }

  // A pause that follows a journey goes along with it, if the journey now ends somewhere else.
  spec before = entries
  prove events_of(entries) == replaced
  for other, trail in trails_of(entries) {
    invariant entries.size == before.size
    invariant every i, entry in entries {
      if i >= other or before[i].place == story.place_after(replaced[..i + 1], entry.event.animal) {
        entry.place == before[i].place
      }
    }

    if entries[other].place != trail.end() { entries[other].place = none }
  }

  prove every event: Event {
    times_entered(entries, event) + unentered(entries, told.clauses, event)
      <= times_in(@events[..at] + @events[at + 1..], event)
        + told.clauses.count(clause => clause.event == event)
  } by {
    prove entries[at].clause == index
    stand_in_is_entered(entries, told.clauses, index, event)
  }

  @revise(entries, told)
}

// Returns the position of the clause that replaces the event at `at`.
fn stand_in(events: [Event], at: Size, told: Statement) -> Size {
  // The event stays its animal's, if that animal has a clause which describes no other event.
  claim every clause in told.clauses {
    if clause.event.animal == events[at].animal and every other in 0..events.size {
      other == at or not is_meant_at(events, other, clause)
    } {
      told.clauses[result].event.animal == events[at].animal
    }
  }

  claim every index in 0..told.clauses.size {
    if told.is_ordering and bears_out_at(events, at, told.clauses, index) {
      bears_out_at(events, at, told.clauses, result)
    }
  }

  for index in 0..told.clauses.size {
    if told.is_ordering and find_around(told.clauses, index, events, at) is not none {
      return index
    }
  }

  // Of several clauses that could be this event, it's the first that leaves room for the rest.
  var entries = entries_of(events)
  acted = story.trails(events)
  for index, clause in told.clauses {
    invariant events_of(entries) == events

    // A clause that has another event to mean leaves this one free for a later clause.
    entries[at].clause = if could_mean_another(clause, events, at) { none } else { index }
    if clause.describes(acted[at]) and at < deadline(entries, acted, told, index) { return index }
  }

  replaced = events[at]
  told.clauses.find_where(clause => clause.event == replaced)
    else told.clauses.find_min_by(
      clause => stand_in_rank(
        told.is_ordering and could_mean_another(clause, events, at),
        clause.event.animal == replaced.animal,
        clause.event.destination() == replaced.destination(),
      )
    )
    else 0
}

// The lowest is the likeliest. In "... after fox ran to log", that run is usually another event.
table stand_in_rank(is_told: Bool, same_animal: Bool, same_destination: Bool) -> Int {
  false | true  | _     => 1
  true  | true  | true  => 2
  false | false | _     => 3
  true  | true  | false => 4
  true  | false | _     => 5
}

fn could_mean(clause: Clause, events: [Event], at: Size) -> Bool {
  events[at] == clause.event
    and clause.allows_start(story.whereabouts(events[..at], clause.event.animal))
}

fn could_mean_another(clause: Clause, events: [Event], at: Size) -> Bool {
  any other in 0..events.size { other != at and could_mean(clause, events, other) }
}

pub fn Account.swap(edit self, one: Size, other: Size) {
  require one < @events.size and other < @events.size

  @events.swap(one, other)
  @orders = @orders.renumbered(at => if at == one { other } else if at == other { one } else { at })
}

pub fn Account.remove(edit self, at: Size) {
  require at < @events.size

  _ = @events.remove(at)
  @orders = @orders.without(at)
}

// If the events from `start` on already include the clauses in order, returns the position of each
// clause's.
fn find_in_order(clauses: [Clause], events: [Event], start: Size) -> List<Size>? {
  claim (result is not none) == bears_out_from(events, start, clauses)

  var left = clauses.size, found = List<Size>()
  for at, trail in reverse story.trails(events) {
    invariant bears_out_from(events, start, clauses)
      == bears_out_from(events[..at], start, clauses[..left])

    proof latest_match_will_do(events[..at + 1], start, clauses[..left])
    if left > 0 and at >= start and clauses[left - 1].describes(trail) {
      left -= 1
      found.push(at)
    }
  }

  if left == 0 { found.reversed() } else { none }
}

// Like `find_in_order`, but the clause at `index` has to be the event at `at`.
fn find_around(clauses: [Clause], index: Size, events: [Event], at: Size) -> List<Size>? {
  require index < clauses.size and at < events.size

  claim (result is not none) == bears_out_at(events, at, clauses, index)

  if not could_mean(clauses[index], events, at) { return none }
  earlier = try find_in_order(clauses[..index], events[..at], 0)
  later = try find_in_order(clauses[index + 1..], events, at + 1)
  earlier + [at] + later
}

// An event of an account that's being revised. `clause` is the position in the statement of the
// clause that names it, if one does. `place` is where it left its animal before the revision, and
// still has to. `origin` is its position before the revision. An event that's new has neither.
type Entry { event: Event, clause: Size? = none, place: Place? = none, origin: Size? = none }

fn entries_of(events: [Event]) -> List<Entry> {
  claim result.size == events.size
  claim every at, entry in result {
    entry == Entry {
      event: events[at],
      place: story.place_after(events[..at + 1], events[at].animal),
      origin: at,
    }
  }

  acted = story.trails(events)
  List.filled_by(events.size, at => Entry { event: events[at], place: acted[at].end(), origin: at })
}

fn Entry.is_named_before(self, clause: Size) -> Bool { @clause is some(own) and own < clause }

fn Entry.is_fixed_pause(self) -> Bool { not @event.is_journey() and @place is not none }

fn Entry.is_free_pause(self) -> Bool { not @event.is_journey() and @place is none }

fn trails_of(entries: [Entry]) -> List<Trail> { story.trails(entries.map(entry => entry.event)) }

fn position_of(entries: [Entry], clause: Size) -> Size {
  entries.find_where(entry => entry.clause == clause) else panic("each clause has an entry")
}

fn Account.revise(edit self, take entries: List<Entry>, told: Statement) -> Size {
  proved require is_named_from(entries, told.clauses)

  claim if succeeds { bears_out(@events, told.clauses) }
  claim if fails { identical(self, old self) }

  claim if succeeds {
    every deed: Deed { times_told(@events, deed) >= owed(old entries, deed) }
  }

  claim if succeeds {
    every event: Event {
      times_in(@events, event) >= times_entered(old entries, event)
        and times_in(@events, event)
          <= times_entered(old entries, event) + unentered(old entries, told.clauses, event)
    }
  }

  spec longer = old @events + told.clauses.map(clause => clause.event)
  spec is_sequel = not told.is_ordering
    and can_follow(old @events, told.clauses)
    and has_appended(old entries, old @events, told.clauses, 0)
  claim if is_sequel { succeeds and @events == longer }

  for index in 0..told.clauses.size {
    invariant if is_sequel { has_appended(entries, @events, told.clauses, index) }
    invariant is_named_from(entries, told.clauses) and has_in_order(entries, index)
    invariant every deed: Deed { owed(entries, deed) == owed(old entries, deed) }
    invariant every clause: Size {
      if has_entry(old entries, clause) { has_entry(entries, clause) }
    }

    invariant every event: Event {
      0
        <= times_entered(entries, event) - times_entered(old entries, event)
        <= unentered(old entries, told.clauses[..index], event)
    }

    proof implied_start_is_true(@events, told.clauses, index)
    prove if is_sequel { events_of(entries) == longer[..@events.size + index] }
    prove if is_sequel { goes_last(entries, index, placed(told.clauses, index)) }
    prove if is_sequel { carries_on(entries, told.clauses, index) } by {
      sequel_carries_on(entries, @events, told.clauses, index)
    }

    if not entries.any(entry => entry.clause == index) { enter_clause(edit entries, told, index) }
    follow_earlier_clauses(edit entries, @orders, index)
  }

  @refit(edit entries, told)
  check_starts(entries, told.clauses)
  check_pauses(entries)
  check_journeys(@events, entries.map(entry => entry.event))

  proof order_is_borne_out(entries, told.clauses, entries.size, told.clauses.size)
  @events = entries.map(entry => entry.event)
  @orders = orders_among(entries, @orders)
  @orders.add(List.filled_by(told.clauses.size, index => position_of(entries, index)))
  position_of(entries, told.clauses.size - 1)
}

fn enter_clause(edit entries: List<Entry>, told: Statement, index: Size) {
  claim if not told.is_ordering
      and carries_on(old entries, told.clauses, index)
      and goes_last(old entries, index, placed(told.clauses, index)) {
    entries == old entries + [Entry { event: told.clauses[index].event, clause: index }]
  }

  claim if is_named_from(old entries, told.clauses) { is_named_from(entries, told.clauses) }
  claim named_before(entries, index) == named_before(old entries, index)
  claim has_in_order(entries, index) == has_in_order(old entries, index) by {
    only_named_entries_count(entries, index, index)
    only_named_entries_count(old entries, index, index)
  }

  claim every deed: Deed { owed(entries, deed) == owed(old entries, deed) }
  claim every clause: Size {
    if has_entry(old entries, clause) { has_entry(entries, clause) }
  }

  claim every event: Event {
    0
      <= times_entered(entries, event) - times_entered(old entries, event)
      <= if told.clauses[index].event == event { 1 } else { 0 }
  }

  (clause, acted) = (told.clauses[index], trails_of(entries))
  span = if told.is_ordering and not clause.event.is_journey() {
    span_for_pause(entries, acted, told.clauses, index)
  } else {
    Span { start: 0, end: entries.size }
  }

  due = deadline(entries, acted, told, index)
  if told.is_ordering and find_meant(entries, acted, span, due, told.clauses, index) is some(at) {
    entries[at].clause = index
  } else {
    at = room_for(entries, acted, span, due, index, placed(told.clauses, index))
    entries.insert(at, Entry { event: clause.event, clause: index })
  }
}

// Returns a clause with any start that the later ones imply. In "paused then ran from den to oak",
// the pause is at the den.
fn placed(clauses: [Clause], index: Size) -> Clause {
  require index < clauses.size

  event = clauses[index].event
  distance = clauses[index..].find_where(
    clause => clause.event.animal == event.animal
      and (clause.event.is_journey() or clause.start is not none)
  ) else 0
  Clause { event, start: clauses[index + distance].start }
}

// The positions from which a clause's event may be taken.
data Span { start: Size, end: Size }

// Returns how many entries can go by before a clause's event, with its animal still to come to each
// event and place that its later clauses need.
fn deadline(entries: [Entry], acted: [Trail], told: Statement, index: Size) -> Size {
  proved require acted.size == entries.size
  proved require every at, trail in acted { story.is_acted_out(trail, events_of(entries), at) }

  claim if not told.is_ordering and carries_on(entries, told.clauses, index) {
    result == entries.size
  }

  (clauses, animal) = (told.clauses, told.clauses[index].event.animal)
  start = after_last_named(entries, index, animal)
  reworded = entries.find_where(entry => entry.clause is some(own) and own > index)

  var end: Size = entries.size
  for later in reverse index + 1..clauses.size {
    invariant if not told.is_ordering and carries_on(entries, clauses, index) {
      end == entries.size
    }

    (clause, span) = (clauses[later], Span { start, end })
    if clause.event.animal != animal { continue }
    if reworded is some(at) and entries[at].clause == later {
      if at >= start and clause.describes(acted[at]) { end = at }
    } else if told.is_ordering
        and clause.event.is_journey()
        and find_told(entries, acted, span, clause) is some(at) {
      end = at
    } else if clause.start is some(place)
        and place != last_said_place(clauses[index..later], animal) {
      proof is_where_it_last_went(acted, events_of(entries), animal, entries.size)
      end = last_departure(acted, span, animal, place) else end
    }
  }

  end
}

// Returns where these clauses leave the animal, if any of them says.
fn last_said_place(clauses: [Clause], animal: Animal) -> Place? {
  claim result == said_place(clauses, animal)

  clause =
    try clauses.last_where(clause => clause.event.animal == animal and clause.end() is not none)
  clause.end()
}

// Returns the position of the journey in this span by which the animal last leaves a place, unless
// it's there when the span ends.
fn last_departure(acted: [Trail], span: Span, animal: Animal, place: Place) -> Size? {
  require span.end <= acted.size

  claim if result is some(at) {
    at < span.end and acted[at].event.animal == animal and every later in at..span.end {
      acted[later].event.animal != animal or acted[later].end() != place
    }
  }

  for at in reverse span.start..span.end {
    if acted[at].event.animal != animal { continue }
    if acted[at].end() == place { break }
    if acted[at].start == place { return at }
  }

  none
}

// Returns the position of the event that a clause means, if it was told already. Of several that
// are alike, it prefers one that leaves the animal's own events in the order that they're in.
fn find_meant(
  entries: [Entry],
  acted: [Trail],
  span: Span,
  due: Size,
  clauses: [Clause],
  index: Size,
) -> Size? {
  (clause, animal) = (clauses[index], clauses[index].event.animal)
  start = after_last_named(entries, index, animal)
  in_time = min(span.end, due)
  room = start + room_before(clauses[index + 1..], acted[start..], animal)
  for end in [min(in_time, room), in_time] {
    if find_told(entries, acted, Span { start, end }, clause) is some(at) { return at }
  }

  // One that's past its deadline has to be brought forward. For a pause, a new one that's in time
  // is better.
  latest = try find_told(entries, acted, span, clause)
  is_there_in_time = clause.allows_start(animal.home)
    or acted[..due].any(trail => trail.event.animal == animal and clause.allows_start(trail.end()))
  if entries[latest].is_fixed_pause() and is_there_in_time {
    find_told(entries, acted, Span { ..span, end: in_time }, clause)
  } else {
    latest
  }
}

// Returns how many of these trails can go by, with the rest still having this animal's clauses in
// order. A clause that has no trail in that order doesn't count.
fn room_before(clauses: [Clause], acted: [Trail], animal: Animal) -> Size {
  var room: Size = acted.size
  for clause in reverse clauses {
    if clause.event.animal != animal { continue }
    room = acted[..room].find_last_where(trail => clause.describes(trail)) else room
  }

  room
}

// Returns the position of the latest event in this span that the clause could mean.
fn find_told(entries: [Entry], acted: [Trail], span: Span, clause: Clause) -> Size? {
  for at in reverse span.start..span.end {
    if entries[at].clause is none and clause.describes(acted[at]) { return at }
  }

  none
}

// A pause from outside this span would have to pass a journey of its animal's to be in the
// statement's order, and would then be at another place.
fn span_for_pause(entries: [Entry], acted: [Trail], clauses: [Clause], index: Size) -> Span {
  animal = clauses[index].event.animal
  after_named = after_last_named(entries, index, animal)
  arrival = entries[..after_named].find_last_where(entry => entry.event.is_journey_of(animal))
  start = if arrival is some(at) { at + 1 } else { 0 }

  var unentered_clauses = copy clauses[index + 1..]
  for entry in entries {
    if entry.clause is some(reworded) and reworded > index {
      _ = unentered_clauses.remove(reworded - index - 1)
    }
  }

  later = journeys_meant(entries, acted, unentered_clauses, animal)
  end = later.min() else entries.size

  // If the arrival has yet to overtake one of those, only the pauses at its own end can go with it.
  Span { start, end: if end < start { next_journey(entries, start, animal) } else { end } }
}

// Returns the positions of this animal's journeys that these clauses would mean, as things stand.
fn journeys_meant(
  entries: [Entry],
  acted: [Trail],
  clauses: [Clause],
  animal: Animal,
) -> List<Size> {
  var unmatched = clauses.filter(clause => clause.event.is_journey_of(animal)), meant = List<Size>()
  for at, trail in reverse acted {
    if entries[at].clause is not none { continue }
    index = unmatched.find_last_where(clause => clause.describes(trail)) else continue
    _ = unmatched.remove(index)
    meant.push(at)
  }

  meant
}

// Returns the position of this animal's first journey from `start` on, or else that of the end.
fn next_journey(entries: [Entry], start: Size, animal: Animal) -> Size {
  distance =
    entries[start..].find_where(entry => entry.event.is_journey_of(animal)) else return entries.size
  start + distance
}

// Returns where a new event goes. It's its animal's next after any that the statement has already
// named. Otherwise it's as late as it can be, given where the clause says that it starts.
fn room_for(
  entries: [Entry],
  acted: [Trail],
  span: Span,
  due: Size,
  index: Size,
  clause: Clause,
) -> Size {
  proved require acted.size == entries.size
  proved require every at, trail in acted { story.is_acted_out(trail, events_of(entries), at) }

  claim if span.end == entries.size and due == entries.size and goes_last(entries, index, clause) {
    result == entries.size
  }

  animal = clause.event.animal
  var gaps = List<(Size, Place)>()
  for at, trail in acted {
    invariant every gap in gaps { gap.0 < at and entries[gap.0].event.animal == animal }

    would_move_pause = clause.event.is_journey() and entries[at].is_fixed_pause()
    if trail.event.animal == animal and not would_move_pause { gaps.push((at, trail.start)) }
  }

  gaps.push((entries.size, story.whereabouts(entries.map(entry => entry.event), animal)))
  gaps.retain(((_, place)) => clause.allows_start(place))
  if gaps.any(((at, _)) => at <= span.end) { gaps.retain(((at, _)) => at <= span.end) }
  if clause.start is not none and gaps.any(((at, _)) => at <= due) {
    gaps.retain(((at, _)) => at <= due)
  }

  prove every gap in gaps {
    gap.0 == entries.size or (gap.0 < entries.size and entries[gap.0].event.animal == animal)
  }

  gap = match last_named(entries, index, animal) {
    some(previous) => gaps.first_where(((at, _)) => at > previous)
    none => gaps.last()
  }

  // If the animal is never where the clause says, `check_starts` refuses the statement.
  if gap is some((at, _)) { at } else { entries.size }
}

fn last_named(entries: [Entry], index: Size, animal: Animal) -> Size? {
  entries.find_last_where(entry => entry.event.animal == animal and entry.is_named_before(index))
}

fn after_last_named(entries: [Entry], index: Size, animal: Animal) -> Size {
  if last_named(entries, index, animal) is some(at) { at + 1 } else { 0 }
}

fn check_starts(entries: [Entry], clauses: [Clause]) {
  claim if is_named_from(entries, clauses) { succeeds == starts_as_said(entries, clauses) }

  for at, trail in trails_of(entries) {
    index = entries[at].clause else continue
    if clauses[index].start is some(said) and said != trail.start {
      fail Misfit.elsewhere(trail.event.animal, trail.start, said)
    }
  }
}

fn check_pauses(entries: [Entry]) {
  claim succeeds == keeps_places(entries)

  for at, trail in trails_of(entries) {
    if entries[at].place is some(place) and place != trail.end() {
      fail Misfit.moves_pause(trail.event.animal, place)
    }
  }
}

// Refuses a new journey that ends where it starts. Removing an event can leave an old one like
// that, which mustn't block the statements that would mend it.
fn check_journeys(before: [Event], after: [Event]) {
  claim if before.is_prefix_of(after)
      and every at in before.size..after.size { not goes_nowhere(after, at) } {
    succeeds
  }

  (had, has) = (idle_journeys(before), idle_journeys(after))
  prove if before.is_prefix_of(after)
      and every at in before.size..after.size { not goes_nowhere(after, at) } {
    had == has
  } by {
    no_new_idle_journeys(before, after)
  }

  for event in has {
    is_new = has.count(other => other == event) > had.count(other => other == event)
    if is_new and event.action is :went(_, to) { fail Misfit.already_there(event.animal, to) }
  }
}

// Returns the journeys that end where they start.
fn idle_journeys(events: [Event]) -> List<Event> {
  claim result == idle_in(events)

  var idle = List<Event>()
  for trail in story.trails(events) {
    if trail.event.action is :went(_, to) and to == trail.start { idle.push(trail.event) }
  }

  idle
}
