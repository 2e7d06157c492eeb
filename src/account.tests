// The helpers and plain models that the account's tests share, and then the simplest statements.
import random
import ./shorthand { account_of, after_telling, events_in, initials }

// An account of any events, even ones that couldn't be typed, with no told orders.
pub fn account_with(events: [Event]) -> Account { Account { events: copy events } }

fn Account.tell_order(edit self, events: [Event]) {
  _ = @tell(Statement { clauses: events.map(event => Clause { event }), is_ordering: true })
}

fn is_in_order(some_events: [Event], events: [Event]) -> Bool {
  var found = 0
  for event in events {
    if some_events.get(found) == event { found += 1 }
  }

  found == some_events.size
}

// With so few events, a drawn clause is often about one that was told, and its start is often
// right.
const few_events: List<Event> =
  events_in("f r l then f r o then f r d then f p then h w o then h w l then h p")

const few_starts: List<Place?> = [none, none, none, some(:den), some(:log), some(:oak)]

pub fn draw_events(edit rng: random.Rng, count: Size) -> List<Event> {
  List.filled_by(count, _ => few_events[rng.below(few_events.size)])
}

// Walks to different places, which often cross.
fn draw_walks(edit rng: random.Rng, count: Size) -> List<Event> {
  rng.sample(Place.all, count).map(place => {
    walkers = Animal.all.filter(animal => animal.home != place)
    Event { animal: walkers[rng.below(walkers.size)], action: :went(:walked, place) }
  })
}

// Draws some of these events, in any order that keeps each animal's own.
fn draw_agreeing(edit rng: random.Rng, events: [Event], count: Size) -> List<Event> {
  turns = rng.sample(events, count)
  var left = events.filter(event => turns.has(event))
  turns.map(turn => {
    left.remove(left.find_where(event => event.animal == turn.animal) else panic("it has a turn"))
  })
}

// A plain model of where the animals are, which shares no code with the program.
pub data Step { event: Event, start: Place, end: Place }

pub fn steps_of(events: [Event]) -> List<Step> {
  var steps = List<Step>()
  for event in events {
    start = steps.last_where(step => step.event.animal == event.animal)?.end else event.animal.home
    steps.push(Step { event, start, end: if event.action is :went(_, to) { to } else { start } })
  }

  steps
}

pub fn is_true_of(clauses: [Clause], events: [Event]) -> Bool {
  var found = 0
  for step in steps_of(events) {
    clause = clauses.get(found) else break
    if clause.event == step.event and (clause.start else step.start) == step.start { found += 1 }
  }

  found == clauses.size
}

// Checks that the statement is now true, that each step in `kept` still ends at its place, and that
// nothing was made up.
pub fn check_revision(before: [Event], kept: [Step], typed: Statement, after: [Event], last: Size) {
  expect is_true_of(typed.clauses, after[..last + 1]) and typed.clauses.last()?.event == after[last]
  var left = steps_of(after).map(step => (step.event, step.end))
  for step in kept {
    _ = left.remove(left.find((step.event, step.end)) else panic("{step} was lost"))
  }

  for event in before + after {
    had = before.count(other => other == event)
    said = typed.clauses.count(clause => clause.event == event)
    now = after.count(other => other == event)
    expect if typed.is_ordering { had <= now <= had + said } else { now == had + said }
  }
}

pub fn check_telling(events: [Event], typed: Statement) {
  var account = account_with(events)
  was_true = typed.is_ordering and is_true_of(typed.clauses, events)
  last = account.tell(typed) catch e {
    expect account.events == events and not was_true
    expect e is not :moves_pause(_, _)
    if e is :elsewhere(animal, actual, said) {
      expect actual != said
        and typed.clauses.any(clause => clause.event.animal == animal and clause.start == said)
    }

    return
  }

  check_revision(events, steps_of(events), typed, account.events, last)
  if was_true { expect account.events == events }
}

fn check_rewording(events: [Event], at: Size, typed: Statement) {
  var account = account_with(events)
  last = account.reword(at, typed) catch _ {
    expect account.events == events
    return
  }

  // A pause may move only if putting one of the statement's events at `at` is enough to move it.
  var kept = List<Step>()
  outcomes = typed.clauses.map(clause => steps_of(events[..at] + [clause.event] + events[at + 1..]))
  for other, step in steps_of(events) {
    if other != at and outcomes.all(steps => steps[other].end == step.end) { kept.push(step) }
  }

  check_revision(events[..at] + events[at + 1..], kept, typed, account.events, last)
}

// An account whose events are all different, with a plain list of the pairs that were told.
type Player { account: Account, told_pairs: List<(Event, Event)> = [] }

fn pairs_in(events: [Event]) -> List<(Event, Event)> {
  var pairs = List<(Event, Event)>()
  for at, later in events { pairs.extend(events[..at].map(earlier => (earlier, later))) }
  pairs
}

fn own_pairs(events: [Event]) -> List<(Event, Event)> {
  pairs_in(events).filter(((earlier, later)) => earlier.animal == later.animal)
}

fn is_contradicted(pair: (Event, Event), pairs: [(Event, Event)]) -> Bool {
  graph
    .reachable([pair.1], event => pairs.filter(next => next.0 == event).map(next => next.1))
    .has(pair.0)
}

// Strikes off the told pairs that the account now has the wrong way round, and returns them.
fn Player.take_reversed(edit self) -> List<(Event, Event)> {
  reversed =
    @told_pairs.filter(((earlier, later)) => is_in_order([later, earlier], @account.events))
  @told_pairs.retain(pair => not reversed.has(pair))
  reversed
}

test "statements are acted out in the order that they're told" {
  expect after_telling(["fox ran to log", "heron paused after vole ran to oak"])
    == "f r l, v r o, h p at nest"
}

test "a statement that doesn't fit is refused whole" {
  var account = account_of(["fox ran to log"])
  expect account.tell(statement.parse("vole paused then fox walked to log")) fails :already_there(
    :fox, :log,
  )
  expect account.tell(statement.parse("fox ran from den to log")) fails :already_there(:fox, :log)
  expect account.tell(statement.parse("fox paused at oak")) fails :elsewhere(:fox, :log, :oak)
  expect initials(account.events) == "f r l"
}

test "a journey that a removal left going nowhere doesn't block other statements" {
  var account = account_of(["fox ran to log then ran to den"])
  account.remove(0)
  expect account.tell(statement.parse("vole paused")) == 1
  expect account.tell(statement.parse("fox walked to oak")) == 2
}

test "before and after reorder events that were already told, and don't repeat them" {
  line = each("fox ran to reeds before heron walked to pool", "h w p after f r r")
  expect after_telling(["heron walked to pool", "fox ran to reeds", line, line]) == "f r r, h w p"
}

test "an order that's already true changes nothing" {
  (first, line, last) = each(
    ("f r l then p at log then r o then p at oak", "fox paused before fox ran to oak", 2),
    ("f r l then r o then r l", "fox ran to log before fox ran to oak", 1),
    ("f r l then r d then r o then r l", "fox ran to oak after fox ran to log", 2),
    ("f p then h w p then f r r then p", "fox paused before heron walked to pool", 1),
    ("v p then f p then r l then p", "vole paused before fox paused", 3),
  )
  var account = account_of([first])
  expect account.tell(statement.parse(line)) == last
  expect account.events == account_of([first]).events
}
