// The player's account: the events that they have told, in the order in which they're acted out.
part account_gathering, account_guessing, account_orders, account_proofs
part account_refitting, account_revising, account_rewording

import graph { Graph }
import ./animals { Animal }
import ./ground { Cell, Place }
import ./itinerary { Itinerary, Leg, LooseLeg, Places }
import ./statement { Clause, Statement }
import ./story { Event, Outing, Trail }
import ./told_orders { Order, Orders }

pub type Account { pub readonly events: List<Event> = [], orders: Orders = Orders() }

// Why a statement doesn't fit with the rest of the account.
pub type Misfit =
  | already_there(Animal, Place)
  | elsewhere(Animal, actual: Place, said: Place)
  | moves_pause(Animal, Place)

pub fn Misfit.message(self) -> Text {
  match self {
    :already_there(animal, place) => "The {animal.name} would already be at the {place.name}."
    :elsewhere(animal, actual, said) =>
      "By your account the {animal.name} is at the {actual.name} then, not the {said.name}."
    :moves_pause(animal, place) =>
      "That would move the {animal.name}'s pause away from the {place.name}."
  }
}

pub fn Account.new() -> Account { Account {} }

// An event and where it leaves its animal. A pause at the oak is no stand-in for one at the log.
pub data Deed { event: Event, place: Place }

pub spec fn is_told_at(events: [Event], at: Int, deed: Deed) -> Bool {
  0 <= at < events.size
    and events[at] == deed.event
    and story.place_after(events[..at + 1], deed.event.animal) == deed.place
}

pub spec fn times_told(events: [Event], deed: Deed) -> Int {
  range_list(0, events.size).count(at => is_told_at(events, at, deed))
}

pub spec fn keeps_all(before: [Event], after: [Event]) -> Bool {
  every deed: Deed { times_told(after, deed) >= times_told(before, deed) }
}

pub spec fn times_in(events: [Event], event: Event) -> Int { events.count(other => other == event) }

// Whether every event is still there, wherever that is, and none was added that no clause names.
pub spec fn adds_only(before: [Event], clauses: [Clause], after: [Event]) -> Bool {
  every event: Event {
    0
      <= times_in(after, event) - times_in(before, event)
      <= clauses.count(clause => clause.event == event)
  }
}

// Whether rewording the event at `at` has lost no other. A pause may change its place only if the
// replacement alone moves it.
pub spec fn keeps_others(before: [Event], at: Int, statement: Statement, after: [Event]) -> Bool {
  if at < 0 or at >= before.size { return false }
  clause = statement.clauses.get(stand_in(before, at, statement)) else return false
  replaced = before.with_item_at(at, clause.event)
  every deed: Deed {
    times_told(after, deed) >= range_list(0, before.size).count(
      other => other != at and is_told_at(before, other, deed) and is_told_at(replaced, other, deed)
    )
  }
}

// Whether the clause's event is at this position, and starts where the clause says.
pub spec fn is_meant_at(events: [Event], at: Int, clause: Clause) -> Bool {
  0 <= at < events.size
    and events[at] == clause.event
    and (clause.start is none
      or clause.start == story.place_after(events[..at], clause.event.animal))
}

// Whether each clause has an event of its own among these, and those are in the clauses' order.
pub spec fn bears_out(events: [Event], clauses: [Clause]) -> Bool {
  bears_out_from(events, 0, clauses)
}

// Whether the events bear the clauses out, with the one at `at` as the clause at `index`.
pub spec fn bears_out_at(events: [Event], at: Int, clauses: [Clause], index: Int) -> Bool {
  0 <= index < clauses.size
    and is_meant_at(events, at, clauses[index])
    and bears_out(events[..at], clauses[..index])
    and bears_out_from(events, at + 1, clauses[index + 1..])
}

// Like `bears_out`, but only the events from `start` on count.
pub spec fn bears_out_from(events: [Event], start: Int, clauses: [Clause]) -> Bool {
  clause = clauses.last() else return true
  if events.is_empty() or events.size <= start { return false }
  earlier = events[..events.size - 1]
  bears_out_from(earlier, start, clauses)
    or (is_meant_at(events, earlier.size, clause)
      and bears_out_from(earlier, start, clauses[..clauses.size - 1]))
}

// Whether the clauses could simply happen next: each starts where its animal then is, and none
// sends it to that same place.
pub spec fn can_follow(events: [Event], clauses: [Clause]) -> Bool {
  longer = events + clauses.map(clause => clause.event)
  every index, clause in clauses {
    is_meant_at(longer, events.size + index, clause)
      and not goes_nowhere(longer, events.size + index)
  }
}

pub spec fn goes_nowhere(events: [Event], at: Int) -> Bool {
  0 <= at < events.size
    and events[at].action is :went(_, to)
    and to == story.place_after(events[..at], events[at].animal)
}

// Works a statement into the account, and returns the position of its last event.
pub fn Account.tell(edit self, statement: Statement) -> Size {
  claim if fails { identical(self, old self) }

  // It's acted out as it was said, nothing that was told is lost, and nothing is made up.
  claim if succeeds { bears_out(@events, statement.clauses) }
  claim keeps_all(old @events, @events)
  claim adds_only(old @events, statement.clauses, @events)

  // A statement of what happened next is accepted, and goes at the end.
  claim if not statement.is_ordering and can_follow(old @events, statement.clauses) {
    succeeds and @events == old @events + statement.clauses.map(clause => clause.event)
  }

  // An order that's already true is accepted, and changes no event.
  claim if statement.is_ordering
      and bears_out(old @events, statement.clauses)
      and not statement.clauses.is_empty() {
    succeeds and @events == old @events
  }

  if statement.is_ordering and find_in_order(statement.clauses, @events, 0) is some(positions) {
    @orders.add(positions)
    return positions[positions.size - 1]
  }

  @revise(entries_of(@events), statement)
}

// Like `tell`, but one of the statement's events takes the place of the event at this position.
pub fn Account.reword(edit self, at: Size, statement: Statement) -> Size {
  require at < @events.size and not statement.clauses.is_empty()

  claim if fails { identical(self, old self) }
  claim if succeeds { bears_out(@events, statement.clauses) }
  claim if succeeds { keeps_others(old @events, at, statement, @events) }
  claim if succeeds {
    adds_only((old @events)[..at] + (old @events)[at + 1..], statement.clauses, @events)
  }

  // An order that's already true, of the event as it stands, is accepted and changes no event.
  claim every index in 0..statement.clauses.size {
    if statement.is_ordering and bears_out_at(old @events, at, statement.clauses, index) {
      succeeds and @events == old @events
    }
  }

  index = stand_in(@events, at, statement)
  var replaced = copy @events
  replaced[at] = statement.clauses[index].event
  prove if bears_out_at(@events, at, statement.clauses, index) { replaced == @events }
  if statement.is_ordering
      and find_around(statement.clauses, index, replaced, at) is some(positions) {
    check_journeys(@events, replaced)
    proof both_sides_are_borne_out(replaced, at, statement.clauses, index)
    @events = replaced
    @orders.add(positions)
    return positions[positions.size - 1]
  }

  var entries = entries_of(@events)
  entries[at] = Entry { event: statement.clauses[index].event, clause: index, origin: at }

  // A pause that follows a journey goes along with it, if the journey now ends somewhere else.
  spec before = entries
  prove events_of(entries) == replaced
  for other, trail in trails_of(entries) {
    invariant entries.size == before.size
    invariant every i, entry in entries {
      if i >= other or before[i].place == story.place_after(replaced[..i + 1], entry.event.animal) {
        entry.place == before[i].place
      }
    }

    if entries[other].place != trail.end() { entries[other].place = none }
  }

  prove every event: Event {
    times_entered(entries, event) + unentered(entries, statement.clauses, event)
      <= times_in(@events[..at] + @events[at + 1..], event)
        + statement.clauses.count(clause => clause.event == event)
  } by {
    prove entries[at].clause == index
    stand_in_is_entered(entries, statement.clauses, index, event)
  }

  @revise(entries, statement)
}

pub fn Account.swap(edit self, one: Size, other: Size) {
  require one < @events.size and other < @events.size

  @events.swap(one, other)
  @orders = @orders.renumbered(at => if at == one { other } else if at == other { one } else { at })
}

pub fn Account.remove(edit self, at: Size) {
  require at < @events.size

  _ = @events.remove(at)
  @orders = @orders.without(at)
}

// If the events from `start` on already include the clauses in order, returns the position of each
// clause's.
fn find_in_order(clauses: [Clause], events: [Event], start: Size) -> List<Size>? {
  claim (result is not none) == bears_out_from(events, start, clauses)

  var left = clauses.size, found = List<Size>()
  for at, trail in reverse story.trails(events) {
    invariant bears_out_from(events, start, clauses)
      == bears_out_from(events[..at], start, clauses[..left])

    proof latest_match_will_do(events[..at + 1], start, clauses[..left])
    if left > 0 and at >= start and clauses[left - 1].describes(trail) {
      left -= 1
      found.push(at)
    }
  }

  if left == 0 { found.reversed() } else { none }
}

// Like `find_in_order`, but the clause at `index` has to be the event at `at`.
fn find_around(clauses: [Clause], index: Size, events: [Event], at: Size) -> List<Size>? {
  require index < clauses.size and at < events.size

  claim (result is not none) == bears_out_at(events, at, clauses, index)

  if not could_mean(clauses[index], events, at) { return none }
  earlier = try find_in_order(clauses[..index], events[..at], 0)
  later = try find_in_order(clauses[index + 1..], events, at + 1)
  earlier + [at] + later
}
