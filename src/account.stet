// The player's account: the events that they have told, in the order in which they're acted out.
import ./animals { Animal }
import ./ground { Place }
import ./statement { Clause, Statement }
import ./story { Event, Trail }

pub type Account { pub readonly events: List<Event> = [] }

// Why a statement doesn't fit with the rest of the account.
pub type Misfit = already_there(Animal, Place) | elsewhere(Animal, actual: Place, said: Place)

pub fn Misfit.message(self) -> Text {
  match self {
    :already_there(animal, place) => "The {animal.name} would already be at the {place.name}."
    :elsewhere(animal, actual, said) =>
      "By your account the {animal.name} is at the {actual.name} then, not the {said.name}."
  }
}

pub fn Account.new() -> Account { Account {} }

// Works a statement into the account, and returns the position of its last event.
pub fn Account.tell(edit self, told: Statement) -> Size {
  claim if fails { @events == old @events }

  @revise(@events.map(event => Entry { event }), told)
}

pub fn Account.remove(edit self, at: Size) {
  require at < @events.size

  _ = @events.remove(at)
}

// An event of an account that's being revised. `clause` is the position in the statement of the
// clause that names it, if one does.
type Entry { event: Event, clause: Size? = none }

fn Entry.is_named_before(self, clause: Size) -> Bool { @clause is some(own) and own < clause }

fn trails_of(entries: [Entry]) -> List<Trail> { story.trails(entries.map(entry => entry.event)) }

fn position_of(entries: [Entry], clause: Size) -> Size {
  entries.find_where(entry => entry.clause == clause) else panic("each clause has an entry")
}

fn Account.revise(edit self, take entries: List<Entry>, told: Statement) -> Size {
  claim if fails { @events == old @events }

  for index, clause in told.clauses {
    entries.insert(room_for(entries, index, clause), Entry { event: clause.event, clause: index })
  }

  check_starts(entries, told.clauses)
  check_journeys(story.trails(@events), trails_of(entries))
  @events = entries.map(entry => entry.event)
  position_of(entries, told.clauses.size - 1)
}

// Returns where a new event goes. It's its animal's next after any that the statement has already
// named. Otherwise it's as late as it can be, given where the clause says that it starts.
fn room_for(entries: [Entry], index: Size, clause: Clause) -> Size {
  animal = clause.event.animal
  acted = trails_of(entries)
  var gaps = List<(Size, Place)>()
  for at, trail in acted {
    if trail.event.animal == animal { gaps.push((at, trail.start)) }
  }

  gaps.push((entries.size, story.whereabouts(acted, animal)))
  gaps.retain(((_, place)) => clause.allows_start(place))
  gap = match last_named(entries, index, animal) {
    some(previous) => gaps.first_where(((at, _)) => at > previous)
    none => gaps.last()
  }

  // If the animal is never where the clause says, `check_starts` refuses the statement.
  if gap is some((at, _)) { at } else { entries.size }
}

fn last_named(entries: [Entry], index: Size, animal: Animal) -> Size? {
  entries.find_last_where(entry => entry.event.animal == animal and entry.is_named_before(index))
}

fn check_starts(entries: [Entry], clauses: [Clause]) {
  for at, trail in trails_of(entries) {
    index = entries[at].clause else continue
    if clauses[index].start is some(said) and said != trail.start {
      fail Misfit.elsewhere(trail.event.animal, trail.start, said)
    }
  }
}

// Refuses a new journey that ends where it starts. Removing an event can leave an old one like
// that, which mustn't block the statements that would mend it.
fn check_journeys(before: [Trail], after: [Trail]) {
  for trail in after {
    if trail.event.action is :went(_, to) and to == trail.start {
      is_new = after.count(other => other == trail) > before.count(other => other == trail)
      if is_new { fail Misfit.already_there(trail.event.animal, to) }
    }
  }
}
