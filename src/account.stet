// The player's account: the events that they have told, in the order in which they're acted out.
import ./animals { Animal }
import ./ground { Cell, Place }
import ./statement { Clause, Statement }
import ./story { Event, Trail }

pub type Account { pub readonly events: List<Event> = [] }

// Why a statement doesn't fit with the rest of the account.
pub type Misfit = already_there(Animal, Place) | elsewhere(Animal, actual: Place, said: Place)

pub fn Misfit.message(self) -> Text {
  match self {
    :already_there(animal, place) => "The {animal.name} would already be at the {place.name}."
    :elsewhere(animal, actual, said) =>
      "By your account the {animal.name} is at the {actual.name} then, not the {said.name}."
  }
}

pub fn Account.new() -> Account { Account {} }

// Works a statement into the account, and returns the position of its last event.
pub fn Account.tell(edit self, told: Statement) -> Size {
  claim if fails { @events == old @events }

  if told.is_ordering and find_in_order(told.clauses, @events) is some(last) { return last }
  @revise(@events.map(event => Entry { event }), told)
}

// Like `tell`, but one of the statement's events takes the place of the event at this position.
pub fn Account.reword(edit self, at: Size, told: Statement) -> Size {
  require at < @events.size

  claim if fails { @events == old @events }

  replaced = @events[at]
  index = told.clauses.find_where(clause => clause.event == replaced)
    else told.clauses.find_where(clause => clause.event.animal == replaced.animal)
    else 0
  var entries = @events.map(event => Entry { event })
  entries[at] = Entry { event: told.clauses[index].event, clause: index }
  @revise(entries, told)
}

pub fn Account.swap(edit self, one: Size, other: Size) {
  require one < @events.size and other < @events.size

  @events.swap(one, other)
}

pub fn Account.remove(edit self, at: Size) {
  require at < @events.size

  _ = @events.remove(at)
}

// If these events already include the clauses in order, returns the position of the last clause's.
fn find_in_order(clauses: [Clause], events: [Event]) -> Size? {
  var left = clauses.size, last: Size? = none
  for at, trail in reverse story.trails(events) {
    if left > 0 and clauses[left - 1].describes(trail) {
      left -= 1
      last = last else at
    }
  }

  if left == 0 { last } else { none }
}

// An event of an account that's being revised. `clause` is the position in the statement of the
// clause that names it, if one does.
type Entry { event: Event, clause: Size? = none }

fn Entry.is_named_before(self, clause: Size) -> Bool { @clause is some(own) and own < clause }

fn trails_of(entries: [Entry]) -> List<Trail> { story.trails(entries.map(entry => entry.event)) }

fn position_of(entries: [Entry], clause: Size) -> Size {
  entries.find_where(entry => entry.clause == clause) else panic("each clause has an entry")
}

fn Account.revise(edit self, take entries: List<Entry>, told: Statement) -> Size {
  claim if fails { @events == old @events }

  for index, clause in told.clauses {
    if not entries.any(entry => entry.clause == index) {
      enter_clause(edit entries, index, clause, told.is_ordering)
    }

    follow_earlier_clauses(edit entries, index)
  }

  check_starts(entries, told.clauses)
  check_journeys(story.trails(@events), trails_of(entries))
  @events = entries.map(entry => entry.event)
  position_of(entries, told.clauses.size - 1)
}

fn enter_clause(edit entries: List<Entry>, index: Size, clause: Clause, may_be_told: Bool) {
  if may_be_told and find_told(entries, clause) is some(at) {
    entries[at].clause = index
  } else {
    entries.insert(room_for(entries, index, clause), Entry { event: clause.event, clause: index })
  }
}

// Returns the position of the latest event that this clause could mean, if it was told already.
fn find_told(entries: [Entry], clause: Clause) -> Size? {
  acted = trails_of(entries)
  for at, entry in reverse entries {
    if entry.clause is none and clause.describes(acted[at]) { return at }
  }

  none
}

// Returns where a new event goes. It's its animal's next after any that the statement has already
// named. Otherwise it's as late as it can be, given where the clause says that it starts.
fn room_for(entries: [Entry], index: Size, clause: Clause) -> Size {
  animal = clause.event.animal
  acted = trails_of(entries)
  var gaps = List<(Size, Place)>()
  for at, trail in acted {
    if trail.event.animal == animal { gaps.push((at, trail.start)) }
  }

  gaps.push((entries.size, story.whereabouts(acted, animal)))
  gaps.retain(((_, place)) => clause.allows_start(place))
  gap = match last_named(entries, index, animal) {
    some(previous) => gaps.first_where(((at, _)) => at > previous)
    none => gaps.last()
  }

  // If the animal is never where the clause says, `check_starts` refuses the statement.
  if gap is some((at, _)) { at } else { entries.size }
}

fn last_named(entries: [Entry], index: Size, animal: Animal) -> Size? {
  entries.find_last_where(entry => entry.event.animal == animal and entry.is_named_before(index))
}

// The earlier clauses are already in order among themselves, so each move passes over none of them.
fn follow_earlier_clauses(edit entries: List<Entry>, index: Size) {
  loop {
    start = position_of(entries, index)
    distance = entries[start..].find_where(entry => entry.is_named_before(index)) else return
    end = start + distance + 1
    entries = entries[..start] + last_before_first(entries, start, end) + entries[end..]
  }
}

// Returns `entries[start..end]`, rearranged so that its last event comes before its first.
fn last_before_first(entries: [Entry], start: Size, end: Size) -> List<Entry> {
  stretch = entries[start..end]
  last = entries[end - 1]
  if last.event.animal == stretch[0].event.animal { return [last] + entries[start..end - 1] }

  cells = trails_of(entries[..end])[start..].map(trail => trail.stamps.map(stamp => stamp.cell))
  give_way(stretch, cells, last.event.animal)
}

spec fn done_by(entries: [Entry], animal: Animal) -> [Entry] {
  entries.filter(entry => entry.event.animal == animal)
}

// Holds the first event back until `passer` has gone by. Whatever lies on top of a trail that's
// held back waits too, so that overlaps which the player has already settled stay as they are.
// `cells` has the cells of each event's trail.
fn give_way(stretch: [Entry], cells: [List<Cell>], passer: Animal) -> List<Entry> {
  // Every animal still does the same things in the same order.
  claim every animal: Animal { done_by(result, animal) == done_by(stretch, animal) }

  var ahead = List<Entry>(), held = List<Entry>(), held_cells = Set<Cell>()
  for at, entry in stretch {
    invariant every animal: Animal {
      done_by(ahead, animal) + done_by(held, animal) == done_by(stretch[..at], animal)
    }

    mover = entry.event.animal
    lies_on_held = mover != passer and cells[at].any(cell => held_cells.has(cell))
    if at == 0 or lies_on_held or held.any(other => other.event.animal == mover) {
      held.push(entry)
      held_cells.extend(cells[at])
    } else {
      ahead.push(entry)
    }
  }

  ahead + held
}

fn check_starts(entries: [Entry], clauses: [Clause]) {
  for at, trail in trails_of(entries) {
    index = entries[at].clause else continue
    if clauses[index].start is some(said) and said != trail.start {
      fail Misfit.elsewhere(trail.event.animal, trail.start, said)
    }
  }
}

// Refuses a new journey that ends where it starts. Removing an event can leave an old one like
// that, which mustn't block the statements that would mend it.
fn check_journeys(before: [Trail], after: [Trail]) {
  for trail in after {
    if trail.event.action is :went(_, to) and to == trail.start {
      is_new = after.count(other => other == trail) > before.count(other => other == trail)
      if is_new { fail Misfit.already_there(trail.event.animal, to) }
    }
  }
}
