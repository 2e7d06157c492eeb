// The helpers and plain models that the account's tests share, and then the simplest statements.
import random
import ./shorthand { account_of, after_telling, events_in, initials }

// An account of any events, even ones that couldn't be typed, with no told orders.
pub fn account_with(events: [Event]) -> Account { Account { events: copy events } }

fn Account.tell_order(edit self, events: [Event]) {
  _ = @tell(Statement { clauses: events.map(event => Clause { event }), is_ordering: true })
}

fn is_in_order(some_events: [Event], events: [Event]) -> Bool {
  var found = 0
  for event in events {
    if some_events.get(found) == event { found += 1 }
  }

  found == some_events.size
}

// With so few events, a drawn clause is often about one that was told, and its start is often
// right.
const few_events: List<Event> =
  events_in("f r l then f r o then f r d then f p then h w o then h w l then h p")

const few_starts: List<Place?> = [none, none, none, some(:den), some(:log), some(:oak)]

pub fn draw_events(edit rng: random.Rng, count: Size) -> List<Event> {
  List.filled_by(count, _ => few_events[rng.below(few_events.size)])
}

// Walks to different places, which often cross.
fn draw_walks(edit rng: random.Rng, count: Size) -> List<Event> {
  rng.sample(Place.all, count).map(place => {
    walkers = Animal.all.filter(animal => animal.home != place)
    Event { animal: walkers[rng.below(walkers.size)], action: :went(:walked, place) }
  })
}

// Draws some of these events, in any order that keeps each animal's own.
fn draw_agreeing(edit rng: random.Rng, events: [Event], count: Size) -> List<Event> {
  turns = rng.sample(events, count)
  var left = events.filter(event => turns.has(event))
  turns.map(turn => {
    left.remove(left.find_where(event => event.animal == turn.animal) else panic("it has a turn"))
  })
}

// A plain model of where the animals are, which shares no code with the program.
pub data Step { event: Event, start: Place, end: Place }

pub fn steps_of(events: [Event]) -> List<Step> {
  var steps = List<Step>()
  for event in events {
    start = steps.last_where(step => step.event.animal == event.animal)?.end else event.animal.home
    steps.push(Step { event, start, end: if event.action is :went(_, to) { to } else { start } })
  }

  steps
}

pub fn is_true_of(clauses: [Clause], events: [Event]) -> Bool {
  var found = 0
  for step in steps_of(events) {
    clause = clauses.get(found) else break
    if clause.event == step.event and (clause.start else step.start) == step.start { found += 1 }
  }

  found == clauses.size
}

// Checks that the statement is now true, that each step in `kept` still ends at its place, and that
// nothing was made up.
pub fn check_revision(before: [Event], kept: [Step], told: Statement, after: [Event], last: Size) {
  expect is_true_of(told.clauses, after[..last + 1]) and told.clauses.last()?.event == after[last]
  var left = steps_of(after).map(step => (step.event, step.end))
  for step in kept {
    _ = left.remove(left.find((step.event, step.end)) else panic("{step} was lost"))
  }

  for event in before + after {
    had = before.count(other => other == event)
    said = told.clauses.count(clause => clause.event == event)
    now = after.count(other => other == event)
    expect if told.is_ordering { had <= now <= had + said } else { now == had + said }
  }
}

pub fn check_telling(events: [Event], told: Statement) {
  var account = account_with(events)
  was_true = told.is_ordering and is_true_of(told.clauses, events)
  last = account.tell(told) catch e {
    expect account.events == events and not was_true
    expect e is not :moves_pause(_, _)
    if e is :elsewhere(animal, actual, said) {
      expect actual != said
        and told.clauses.any(clause => clause.event.animal == animal and clause.start == said)
    }

    return
  }

  check_revision(events, steps_of(events), told, account.events, last)
  if was_true { expect account.events == events }
}

fn check_rewording(events: [Event], at: Size, told: Statement) {
  var account = account_with(events)
  last = account.reword(at, told) catch _ {
    expect account.events == events
    return
  }

  // A pause may move only if putting one of the statement's events at `at` is enough to move it.
  var kept = List<Step>()
  outcomes = told.clauses.map(clause => steps_of(events[..at] + [clause.event] + events[at + 1..]))
  for other, step in steps_of(events) {
    if other != at and outcomes.all(steps => steps[other].end == step.end) { kept.push(step) }
  }

  check_revision(events[..at] + events[at + 1..], kept, told, account.events, last)
}

// An account whose events are all different, with a plain list of the pairs that were told.
type Player { account: Account, told: List<(Event, Event)> = [] }

fn pairs_in(events: [Event]) -> List<(Event, Event)> {
  var pairs = List<(Event, Event)>()
  for at, later in events { pairs.extend(events[..at].map(earlier => (earlier, later))) }
  pairs
}

fn own_pairs(events: [Event]) -> List<(Event, Event)> {
  pairs_in(events).filter(((earlier, later)) => earlier.animal == later.animal)
}

fn is_contradicted(pair: (Event, Event), pairs: [(Event, Event)]) -> Bool {
  graph
    .reachable([pair.1], event => pairs.filter(next => next.0 == event).map(next => next.1))
    .has(pair.0)
}

// Strikes off the told pairs that the account now has the wrong way round, and returns them.
fn Player.take_reversed(edit self) -> List<(Event, Event)> {
  reversed = @told.filter(((earlier, later)) => is_in_order([later, earlier], @account.events))
  @told.retain(pair => not reversed.has(pair))
  reversed
}

test "statements are acted out in the order that they're told" {
  expect after_telling(["fox ran to log", "heron paused after vole ran to oak"])
    == "f r l, v r o, h p at nest"
}

test "an event that says where it starts goes back to when the animal was last there" {
  expect after_telling(["fox ran to log then ran to oak", "fox paused at log"])
    == "f r l, f p at log, f r o"
  expect after_telling(["fox ran to oak", "fox ran from den to log then paused"])
    == "f r l, f p at log, f r o"
  expect after_telling(["fox ran to log then ran to den", "fox paused at den"])
    == "f r l, f r d, f p at den"
}

test "a statement that doesn't fit is refused whole" {
  var account = account_of(["fox ran to log"])
  expect account.tell(statement.parse("vole paused then fox walked to log")) fails :already_there(
    :fox, :log,
  )
  expect account.tell(statement.parse("fox ran from den to log")) fails :already_there(:fox, :log)
  expect account.tell(statement.parse("fox paused at oak")) fails :elsewhere(:fox, :log, :oak)
  expect initials(account.events) == "f r l"
}

test "a journey that a removal left going nowhere doesn't block other statements" {
  var account = account_of(["fox ran to log then ran to den"])
  account.remove(0)
  expect account.tell(statement.parse("vole paused")) == 1
  expect account.tell(statement.parse("fox walked to oak")) == 2
}

test "before and after reorder events that were already told, and don't repeat them" {
  line = each("fox ran to reeds before heron walked to pool", "h w p after f r r")
  expect after_telling(["heron walked to pool", "fox ran to reeds", line, line]) == "f r r, h w p"
}

test "before and after place an event within one animal's journey" {
  expect after_telling(["f r l then r o", "fox ran to oak before fox ran to log"]) == "f r o, f r l"
  line = each("fox paused after fox ran to log", "fox paused before fox ran to oak")
  expect after_telling(["f r l then r o", line]) == "f r l, f p at log, f r o"
}

test "an order that's already true changes nothing" {
  (told, line, last) = each(
    ("f r l then p at log then r o then p at oak", "fox paused before fox ran to oak", 2),
    ("f r l then r o then r l", "fox ran to log before fox ran to oak", 1),
    ("f r l then r d then r o then r l", "fox ran to oak after fox ran to log", 2),
    ("f p then h w p then f r r then p", "fox paused before heron walked to pool", 1),
    ("v p then f p then r l then p", "vole paused before fox paused", 3),
  )
  var account = account_of([told])
  expect account.tell(statement.parse(line)) == last
  expect account.events == account_of([told]).events
}

test "from and at pick out one of two events that are alike" {
  expect after_telling(["f p then v p then f r l then p", "fox paused at log before v p"])
    == "f p at den, f r l, f p at log, v p at reeds"
  expect after_telling(["f r l then v p then f r o then r l", "f r from oak to log before v p"])
    == "f r l, f r o, f r l, v p at reeds"
}

test "a journey that was made twice isn't reordered, if one of the two is in order" {
  expect after_telling(["h w p", "f r l then r d then r o then r l", "f r l then r o before h w p"])
    == "f r l, f r d, f r o, h w p, f r l"
  expect after_telling(["f r l then r o then r l", "h w p", "f r l before h w p before f r l"])
    == "f r l, f r o, h w p, f r l"
}

test "a clause with no from doesn't take the journey that a later clause needs" {
  (told, line) = each(
    ("f r l then p then r o then r l then r d then r l", "f p then r l then r from den to log"),
    ("f r d then p then r o then r d then r d", "f p then r o then r d then r from den to den"),
  )
  var account = account_with(events_in(told))
  _ = account.tell(statement.parse("h w l before {line}"))
  expect account.events.filter(event => event.animal == :fox) == events_in(told)
}

test "from is judged once the clauses before it are in place" {
  expect after_telling(["f r o then r l then r o", "f r l before f r d before f r from den to oak"])
    == "f r o, f r l, f r d, f r o"
  expect after_telling([
    "f r o then r l then r o",
    "f p at log before f r d before f r from den to oak",
  ]) == "f r o, f r l, f p at log, f r d, f r o"

  var told = statement.parse("f r from den to oak before p before r from oak to log")
  told.clauses[1].start = none
  check_telling(events_in("f r l then p"), told)
}

type Mention = told(u8) | fresh(Event)

test "a statement's events end up in its order, and no event is lost or made up" (
  events: List<Event>,
  mentions: List<Mention>,
  is_ordering: Bool,
) {
  if events.is_empty() or mentions.is_empty() { return }
  named = mentions.map(mention => match mention {
    :told(at) => events[at % events.size]
    :fresh(event) => event
  })

  var account = account_with(events)
  last = account.tell(Statement {
    clauses: named.map(event => Clause { event }),
    is_ordering,
  }) catch e {
    expect e is :already_there(_, _) and account.events == events
    return
  }

  expect is_in_order(named, account.events) and named.last() == account.events[last]
  for event in events + account.events {
    (had, said) = (events.count(other => other == event), named.count(other => other == event))
    expect had <= account.events.count(other => other == event) <= had + said
  }
}

test "putting one animal before another is never refused, and changes no trail" (
  events: List<Event>,
  one: u8,
  other: u8,
) {
  if events.is_empty() { return }
  named = [events[one % events.size], events[other % events.size]]
  if named[0].animal == named[1].animal { return }
  var account = account_with(events)
  account.tell_order(named)
  expect is_in_order(named, account.events)
  expect story.trails(account.events).sorted_by(trail => Int(trail.event.animal))
    == story.trails(events).sorted_by(trail => Int(trail.event.animal))
}

test "any statement, told or reworded, is acted out in order and loses nothing" (seed: Int) {
  var rng = random.new(seed)
  for _ in 0..30 {
    events = draw_events(edit rng, 1 + rng.below(8))
    clauses = List.filled_by(1 + rng.below(4), _ => Clause {
      event: few_events[rng.below(few_events.size)],
      start: few_starts[rng.below(few_starts.size)],
    })

    told = Statement { clauses, is_ordering: rng.chance(0.7) }
    check_telling(events, told)
    check_rewording(events, rng.below(events.size), told)
  }
}

test "so is each of a run of statements, whatever orders the earlier ones told" (seed: Int) {
  var rng = random.new(seed), account = account_with(draw_events(edit rng, 3))
  for _ in 0..15 {
    clauses = draw_events(edit rng, 2 + rng.below(3))
      .map(event => Clause { event, start: few_starts[rng.below(few_starts.size)] })
    (before, told) = (account, Statement { clauses, is_ordering: rng.chance(0.8) })
    last = account.tell(told) catch e {
      expect account == before and e is not :moves_pause(_, _)
      continue
    }

    check_revision(before.events, steps_of(before.events), told, account.events, last)
  }
}

test "an order that agrees with each animal's own is accepted, and changes no trail" (seed: Int) {
  var rng = random.new(seed)
  for _ in 0..30 {
    events = draw_events(edit rng, 2 + rng.below(7))
    var steps = steps_of(events), clauses = List<Clause>()
    while not steps.is_empty() {
      animal = steps[rng.below(steps.size)].event.animal
      step =
        steps.remove(steps.find_where(own => own.event.animal == animal) else panic("it has one"))
      if clauses.is_empty() or rng.chance(0.6) {
        clauses.push(Clause {
          event: step.event,
          start: if rng.chance(0.3) { step.start } else { none },
        })
      }
    }

    var account = account_with(events)
    _ = account.tell(Statement { clauses, is_ordering: true })
    expect steps_of(account.events).sorted_by(step => Int(step.event.animal))
      == steps_of(events).sorted_by(step => Int(step.event.animal))
  }
}

// Every list of these events that's no longer than `size`.
fn all_stories(choices: [Event], size: Size) -> List<List<Event>> {
  var stories: List<List<Event>> = [[]]
  if size == 0 { return stories }
  for shorter in all_stories(choices, size - 1) {
    for event in choices { stories.push(shorter + [event]) }
  }

  stories
}

test "so is every pair of typed clauses, on every short account" {
  set_time_limit(120s)
  phrases = [
    "f r l",
    "f r o",
    "f r from den to oak",
    "f r from oak to log",
    "f p",
    "f p at log",
    "h w l",
  ]
  told = statement.parse("{each(phrases)} {each("then", "before")} {each(phrases)}")
  for events in all_stories(events_in("f r l then f r o then f p then h w l"), 4) {
    check_telling(events, told)
    for at in 0..events.size { check_rewording(events, at, told) }
  }
}

// Refusing a statement would satisfy the two tests above, so these say what has to be accepted.
test "a missed pause or journey can be put in wherever the animal has been" (
  events: List<Event>,
  which: u8,
) {
  if events.is_empty() { return }
  steps = steps_of(events)
  (animal, start) = (steps[which % steps.size].event.animal, steps[which % steps.size].start)
  unvisited = Place.all.filter(
    place => place != start
      and not steps.any(step => step.event.animal == animal and step.end == place)
  )
  for action in unvisited.map(place => story.Action.went(:ran, place)) + [story.Action.paused] {
    told = Statement {
      clauses: [Clause { event: Event { animal, action }, start }],
      is_ordering: false,
    }

    var account = account_with(events)
    last = account.tell(told)
    check_revision(events, steps, told, account.events, last)
  }
}
