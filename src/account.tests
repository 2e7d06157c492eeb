// The helpers and plain models that the account's tests share, and then the simplest statements.
import random
import ./mud { Mud }
import ./shorthand { account_of, after_telling, events_in, initials }

// An account of any events, even ones that couldn't be typed, with no told orders.
pub fn account_with(events: [Event]) -> Account { Account { events: copy events } }

fn Account.tell_order(edit self, events: [Event]) {
  _ = @tell(Statement { clauses: events.map(event => Clause { event }), is_ordering: true })
}

fn is_in_order(some_events: [Event], events: [Event]) -> Bool {
  var found = 0
  for event in events {
    if some_events.get(found) == event { found += 1 }
  }

  found == some_events.size
}

// With so few events, a drawn clause is often about one that was told, and its start is often
// right.
const few_events: List<Event> =
  events_in("f r l then f r o then f r d then f p then h w o then h w l then h p")

const few_starts: List<Place?> = [none, none, none, some(:den), some(:log), some(:oak)]

pub fn draw_events(edit rng: random.Rng, count: Size) -> List<Event> {
  List.filled_by(count, _ => few_events[rng.below(few_events.size)])
}

// Walks to different places, which often cross.
fn draw_walks(edit rng: random.Rng, count: Size) -> List<Event> {
  rng.sample(Place.all, count).map(place => {
    walkers = Animal.all.filter(animal => animal.home != place)
    Event { animal: walkers[rng.below(walkers.size)], action: :went(:walked, place) }
  })
}

// Draws some of these events, in any order that keeps each animal's own.
fn draw_agreeing(edit rng: random.Rng, events: [Event], count: Size) -> List<Event> {
  turns = rng.sample(events, count)
  var left = events.filter(event => turns.has(event))
  turns.map(turn => {
    left.remove(left.find_where(event => event.animal == turn.animal) else panic("it has a turn"))
  })
}

// A plain model of where the animals are, which shares no code with the program.
pub data Step { event: Event, start: Place, end: Place }

pub fn steps_of(events: [Event]) -> List<Step> {
  var steps = List<Step>()
  for event in events {
    start = steps.last_where(step => step.event.animal == event.animal)?.end else event.animal.home
    steps.push(Step { event, start, end: if event.action is :went(_, to) { to } else { start } })
  }

  steps
}

pub fn is_true_of(clauses: [Clause], events: [Event]) -> Bool {
  var found = 0
  for step in steps_of(events) {
    clause = clauses.get(found) else break
    if clause.event == step.event and (clause.start else step.start) == step.start { found += 1 }
  }

  found == clauses.size
}

// Checks that the statement is now true, that each step in `kept` still ends at its place, and that
// nothing was made up.
pub fn check_revision(before: [Event], kept: [Step], told: Statement, after: [Event], last: Size) {
  expect is_true_of(told.clauses, after[..last + 1]) and told.clauses.last()?.event == after[last]
  var left = steps_of(after).map(step => (step.event, step.end))
  for step in kept {
    _ = left.remove(left.find((step.event, step.end)) else panic("{step} was lost"))
  }

  for event in before + after {
    had = before.count(other => other == event)
    said = told.clauses.count(clause => clause.event == event)
    now = after.count(other => other == event)
    expect if told.is_ordering { had <= now <= had + said } else { now == had + said }
  }
}

pub fn check_telling(events: [Event], told: Statement) {
  var account = account_with(events)
  was_true = told.is_ordering and is_true_of(told.clauses, events)
  last = account.tell(told) catch e {
    expect account.events == events and not was_true
    expect e is not :moves_pause(_, _)
    if e is :elsewhere(animal, actual, said) {
      expect actual != said
        and told.clauses.any(clause => clause.event.animal == animal and clause.start == said)
    }

    return
  }

  check_revision(events, steps_of(events), told, account.events, last)
  if was_true { expect account.events == events }
}

fn check_rewording(events: [Event], at: Size, told: Statement) {
  var account = account_with(events)
  last = account.reword(at, told) catch _ {
    expect account.events == events
    return
  }

  // A pause may move only if putting one of the statement's events at `at` is enough to move it.
  var kept = List<Step>()
  outcomes = told.clauses.map(clause => steps_of(events[..at] + [clause.event] + events[at + 1..]))
  for other, step in steps_of(events) {
    if other != at and outcomes.all(steps => steps[other].end == step.end) { kept.push(step) }
  }

  check_revision(events[..at] + events[at + 1..], kept, told, account.events, last)
}

// An account whose events are all different, with a plain list of the pairs that were told.
type Player { account: Account, told: List<(Event, Event)> = [] }

fn pairs_in(events: [Event]) -> List<(Event, Event)> {
  var pairs = List<(Event, Event)>()
  for at, later in events { pairs.extend(events[..at].map(earlier => (earlier, later))) }
  pairs
}

fn own_pairs(events: [Event]) -> List<(Event, Event)> {
  pairs_in(events).filter(((earlier, later)) => earlier.animal == later.animal)
}

fn is_contradicted(pair: (Event, Event), pairs: [(Event, Event)]) -> Bool {
  graph
    .reachable([pair.1], event => pairs.filter(next => next.0 == event).map(next => next.1))
    .has(pair.0)
}

// Strikes off the told pairs that the account now has the wrong way round, and returns them.
fn Player.take_reversed(edit self) -> List<(Event, Event)> {
  reversed = @told.filter(((earlier, later)) => is_in_order([later, earlier], @account.events))
  @told.retain(pair => not reversed.has(pair))
  reversed
}

test "statements are acted out in the order that they're told" {
  expect after_telling(["fox ran to log", "heron paused after vole ran to oak"])
    == "f r l, v r o, h p at nest"
}

test "an event that says where it starts goes back to when the animal was last there" {
  expect after_telling(["fox ran to log then ran to oak", "fox paused at log"])
    == "f r l, f p at log, f r o"
  expect after_telling(["fox ran to oak", "fox ran from den to log then paused"])
    == "f r l, f p at log, f r o"
  expect after_telling(["fox ran to log then ran to den", "fox paused at den"])
    == "f r l, f r d, f p at den"
}

test "a statement that doesn't fit is refused whole" {
  var account = account_of(["fox ran to log"])
  expect account.tell(statement.parse("vole paused then fox walked to log")) fails :already_there(
    :fox, :log,
  )
  expect account.tell(statement.parse("fox ran from den to log")) fails :already_there(:fox, :log)
  expect account.tell(statement.parse("fox paused at oak")) fails :elsewhere(:fox, :log, :oak)
  expect initials(account.events) == "f r l"
}

test "a journey that a removal left going nowhere doesn't block other statements" {
  var account = account_of(["fox ran to log then ran to den"])
  account.remove(0)
  expect account.tell(statement.parse("vole paused")) == 1
  expect account.tell(statement.parse("fox walked to oak")) == 2
}

test "before and after reorder events that were already told, and don't repeat them" {
  line = each("fox ran to reeds before heron walked to pool", "h w p after f r r")
  expect after_telling(["heron walked to pool", "fox ran to reeds", line, line]) == "f r r, h w p"
}

test "an event that moves earlier takes its animal's earlier events along" {
  expect after_telling(["heron walked to pool", "fox ran to log", "fox ran to oak before h w p"])
    == "f r l, f r o, h w p"
}

test "settling one overlap leaves another as it was" {
  // The fox's trail lies on the heron's, and the vole's pause touches neither.
  expect after_telling(["h w p then f r r then v p then d w l", "d w l before h w p"])
    == "v p at reeds, d w l, h w p, f r r"
}

test "an overlap that's been covered doesn't count for more than one that shows" {
  // The heron's trail lies on the otter's. The otter crossed the deer's, but that's hidden.
  account = account_of(["d w s", "o w n", "h w p", "o w d", "h w p before d w s"])
  expect is_in_order(events_in("o w n then h w p then d w s"), account.events)
}

test "an order that's been told outlasts another that agrees with it" {
  expect after_telling(["h w p before f r l", "v w d before h w p"]) == "v w d, h w p, f r l"
}

test "an order between two of an animal's journeys can run through another animal" {
  expect after_telling(["f r l then h w p then f r d then r o", "f r o before f r l"])
    == "h w p, f r o, f r l, f r d"
  expect after_telling(["f r l", "f r s before h w p before f r o", "f r o before f r l"])
    == "f r s, h w p, f r o, f r l"
}

test "before and after place an event within one animal's journey" {
  expect after_telling(["f r l then r o", "fox ran to oak before fox ran to log"]) == "f r o, f r l"
  line = each("fox paused after fox ran to log", "fox paused before fox ran to oak")
  expect after_telling(["f r l then r o", line]) == "f r l, f p at log, f r o"
}

test "an order that's already true changes nothing" {
  (told, line, last) = each(
    ("f r l then p at log then r o then p at oak", "fox paused before fox ran to oak", 2),
    ("f r l then r o then r l", "fox ran to log before fox ran to oak", 1),
    ("f r l then r d then r o then r l", "fox ran to oak after fox ran to log", 2),
    ("f p then h w p then f r r then p", "fox paused before heron walked to pool", 1),
    ("v p then f p then r l then p", "vole paused before fox paused", 3),
  )
  var account = account_of([told])
  expect account.tell(statement.parse(line)) == last
  expect account.events == account_of([told]).events
}

test "from and at pick out one of two events that are alike" {
  expect after_telling(["f p then v p then f r l then p", "fox paused at log before v p"])
    == "f p at den, f r l, f p at log, v p at reeds"
  expect after_telling(["f r l then v p then f r o then r l", "f r from oak to log before v p"])
    == "f r l, f r o, f r l, v p at reeds"
}

test "a journey that was made twice isn't reordered, if one of the two is in order" {
  expect after_telling(["h w p", "f r l then r d then r o then r l", "f r l then r o before h w p"])
    == "f r l, f r d, f r o, h w p, f r l"
  expect after_telling(["f r l then r o then r l", "h w p", "f r l before h w p before f r l"])
    == "f r l, f r o, h w p, f r l"
}

test "a clause with no from doesn't take the journey that a later clause needs" {
  (told, line) = each(
    ("f r l then p then r o then r l then r d then r l", "f p then r l then r from den to log"),
    ("f r d then p then r o then r d then r d", "f p then r o then r d then r from den to den"),
  )
  var account = account_with(events_in(told))
  _ = account.tell(statement.parse("h w l before {line}"))
  expect account.events.filter(event => event.animal == :fox) == events_in(told)
}

test "from is judged once the clauses before it are in place" {
  expect after_telling(["f r o then r l then r o", "f r l before f r d before f r from den to oak"])
    == "f r o, f r l, f r d, f r o"
  expect after_telling([
    "f r o then r l then r o",
    "f p at log before f r d before f r from den to oak",
  ]) == "f r o, f r l, f p at log, f r d, f r o"

  var told = statement.parse("f r from den to oak before p before r from oak to log")
  told.clauses[1].start = none
  check_telling(events_in("f r l then p"), told)
}

type Mention = told(u8) | fresh(Event)

test "a statement's events end up in its order, and no event is lost or made up" (
  events: List<Event>,
  mentions: List<Mention>,
  is_ordering: Bool,
) {
  if events.is_empty() or mentions.is_empty() { return }
  named = mentions.map(mention => match mention {
    :told(at) => events[at % events.size]
    :fresh(event) => event
  })

  var account = account_with(events)
  last = account.tell(Statement {
    clauses: named.map(event => Clause { event }),
    is_ordering,
  }) catch e {
    expect e is :already_there(_, _) and account.events == events
    return
  }

  expect is_in_order(named, account.events) and named.last() == account.events[last]
  for event in events + account.events {
    (had, said) = (events.count(other => other == event), named.count(other => other == event))
    expect had <= account.events.count(other => other == event) <= had + said
  }
}

test "putting one animal before another is never refused, and changes no trail" (
  events: List<Event>,
  one: u8,
  other: u8,
) {
  if events.is_empty() { return }
  named = [events[one % events.size], events[other % events.size]]
  if named[0].animal == named[1].animal { return }
  var account = account_with(events)
  account.tell_order(named)
  expect is_in_order(named, account.events)
  expect story.trails(account.events).sorted_by(trail => Int(trail.event.animal))
    == story.trails(events).sorted_by(trail => Int(trail.event.animal))
}

test "any statement, told or reworded, is acted out in order and loses nothing" (seed: Int) {
  var rng = random.new(seed)
  for _ in 0..30 {
    events = draw_events(edit rng, 1 + rng.below(8))
    clauses = List.filled_by(1 + rng.below(4), _ => Clause {
      event: few_events[rng.below(few_events.size)],
      start: few_starts[rng.below(few_starts.size)],
    })

    told = Statement { clauses, is_ordering: rng.chance(0.7) }
    check_telling(events, told)
    check_rewording(events, rng.below(events.size), told)
  }
}

test "so is each of a run of statements, whatever orders the earlier ones told" (seed: Int) {
  var rng = random.new(seed), account = account_with(draw_events(edit rng, 3))
  for _ in 0..15 {
    clauses = draw_events(edit rng, 2 + rng.below(3))
      .map(event => Clause { event, start: few_starts[rng.below(few_starts.size)] })
    (before, told) = (account, Statement { clauses, is_ordering: rng.chance(0.8) })
    last = account.tell(told) catch e {
      expect account == before and e is not :moves_pause(_, _)
      continue
    }

    check_revision(before.events, steps_of(before.events), told, account.events, last)
  }
}

test "an order that agrees with each animal's own is accepted, and changes no trail" (seed: Int) {
  var rng = random.new(seed)
  for _ in 0..30 {
    events = draw_events(edit rng, 2 + rng.below(7))
    var steps = steps_of(events), clauses = List<Clause>()
    while not steps.is_empty() {
      animal = steps[rng.below(steps.size)].event.animal
      step =
        steps.remove(steps.find_where(own => own.event.animal == animal) else panic("it has one"))
      if clauses.is_empty() or rng.chance(0.6) {
        clauses.push(Clause {
          event: step.event,
          start: if rng.chance(0.3) { step.start } else { none },
        })
      }
    }

    var account = account_with(events)
    _ = account.tell(Statement { clauses, is_ordering: true })
    expect steps_of(account.events).sorted_by(step => Int(step.event.animal))
      == steps_of(events).sorted_by(step => Int(step.event.animal))
  }
}

// Every order of these events that keeps each animal's own as they are.
fn interleavings(events: [Event]) -> List<List<Event>> {
  if events.is_empty() { return [[]] }
  var orders = List<List<Event>>()
  for at, event in events {
    if events[..at].any(other => other.animal == event.animal) { continue }
    for rest in interleavings(events[..at] + events[at + 1..]) { orders.push([event] + rest) }
  }

  orders
}

test "putting one animal before another changes no other overlap, if any order can" (seed: Int) {
  set_time_limit(120s)
  var rng = random.new(seed)
  events = draw_walks(edit rng, 5)
  (acted, before) = (story.trails(events), story.act_out(events))
  for (early, late) in [(0, 2), (0, 3), (0, 4), (1, 3), (1, 4)] {
    if events[early].animal == events[late].animal { continue }
    named = [events[late], events[early]]
    others = before.prints.keys().filter(
      cell => not [early, late].all(at => acted[at].stamps.any(stamp => stamp.cell == cell))
    )

    var account = account_with(events)
    account.tell_order(named)
    if shows_the_same(account.events, before, others) { continue }
    expect not interleavings(events)
      .any(order => is_in_order(named, order) and shows_the_same(order, before, others))
  }
}

test "a new animal that's put before another changes only the cells that it treads on" (seed: Int) {
  var rng = random.new(seed)
  walks = draw_walks(edit rng, 7)
  events = walks.filter(event => event.animal != walks[0].animal)
  own_prints = story.act_out([walks[0]])
  others = ground.all_cells.filter(cell => own_prints.at(cell) is none)
  for event in events {
    var account = account_with(events)
    account.tell_order([walks[0], event])
    expect shows_the_same(account.events, story.act_out(events), others)
  }
}

fn shows_the_same(events: [Event], before: Mud, cells: [Cell]) -> Bool {
  after = story.act_out(events)
  cells.all(cell => after.at(cell) == before.at(cell))
}

test "an order between animals is given up only if no order could keep them all" (seed: Int) {
  set_time_limit(120s)
  var rng = random.new(seed)
  walks = draw_walks(edit rng, 5)
  var account = account_with(walks[..rng.below(6)]), standing = List<List<Event>>()
  for _ in 0..8 {
    named = rng.sample(walks, 2)
    account.tell_order(named)
    standing.push(named)
    if standing.all(pair => is_in_order(pair, account.events)) { continue }
    expect not interleavings(account.events)
      .any(order => standing.all(pair => is_in_order(pair, order)))
    standing.retain(pair => is_in_order(pair, account.events))
  }
}

test "true statements about one animal all stay true, in whatever order they come" (seed: Int) {
  var rng = random.new(seed)
  truth = events_in("f r l then r o then r s then r n then r p then r r")
  var account = account_with(rng.sample(truth, rng.below(7))), said = List<List<Event>>()
  for _ in 0..6 {
    named = rng.sample(truth, 2 + rng.below(2)).sorted_by(event => truth.find(event) else 0)
    account.tell_order(named)
    said.push(named)
    expect said.all(events => is_in_order(events, account.events))
  }
}

test "an order outlasts the moving, removing and rewording of events" {
  var account = account_of(["d p", "h w p {each("before", "then")} o p then f r l"])
  match each(0..5) {
    0 => account.swap(0, 1)
    1 => account.remove(0)
    2 => account.remove(2)
    3 => _ = account.reword(3, statement.parse("f p"))
    else => _ = account.tell(statement.parse("h p at nest"))
  }

  _ = account.tell(statement.parse("v w d before h w p"))
  expect account.events.last()?.animal == :fox
}

test "every pair of a statement's events stays in order until it's contradicted" (seed: Int) {
  set_time_limit(120s)
  var rng = random.new(seed)
  var player = Player { account: account_with(draw_walks(edit rng, 7)) }
  for _ in 0..30 {
    (events, at) = (player.account.events, rng.below(player.account.events.size - 1))
    match rng.below(12) {
      0..=2 => {
        named = draw_agreeing(edit rng, events, 2 + rng.below(3))
        player.account.tell_order(named)
        player.told.extend(pairs_in(named))
        chains = player.told + own_pairs(events)
        expect player.take_reversed().all(pair => is_contradicted(pair, chains))
      }
      3..=7 => {
        player.account.swap(at, at + 1)
        expect player.take_reversed().all(pair => pair == (events[at], events[at + 1]))
      }
      8 if events.size > 4 => player.account.remove(at)
      else => player.account.gather(at)
    }

    expect player.take_reversed() == []
  }
}

test "an event that passes leaves behind what its own statement put after the one that waits" {
  contradiction = ["d p", "v p before d p before h p"]
  expect after_telling(["h p before v p before f p"] + contradiction)
    == "v p at reeds, d p at oak, h p at nest, f p at den"

  // Separate statements don't tell the order of the heron and the fox.
  expect after_telling(["h p before v p", "v p before f p"] + contradiction)
    == "v p at reeds, f p at den, d p at oak, h p at nest"
}

// Every way to go on from `done` with the events in `rest` that keeps these pairs in order, starts
// each of these clauses where it says, and has no journey going nowhere.
fn arrangements(
  done: [Event],
  rest: [Event],
  pairs: [(Event, Event)],
  clauses: [Clause],
) -> List<List<Event>> {
  if rest.is_empty() { return [copy done] }
  var found = List<List<Event>>()
  for at, event in rest {
    if pairs.any(((earlier, later)) => later == event and rest.has(earlier)) { continue }
    start = steps_of(done + [event])[done.size].start
    if event.destination() == start { continue }
    if clauses.any(clause => clause.event == event and (clause.start else start) != start) {
      continue
    }

    found.extend(arrangements(done + [event], rest[..at] + rest[at + 1..], pairs, clauses))
  }

  found
}

// If a statement changes an animal's own order, that no longer binds the events that it names. A
// journey takes its pauses along.
fn own_pairs_left(events: [Event], named: [Event]) -> List<(Event, Event)> {
  reordered = own_pairs(named)
    .filter(pair => is_in_order([pair.1, pair.0], events))
    .map(pair => pair.0.animal)
  var freed = List<Event>(), stays = List<(Event, Event)>()
  for at, event in events {
    if not reordered.has(event.animal) { continue }
    arrival = events[..at + 1].last_where(other => other.is_journey_of(event.animal)) else event
    if named.has(event) or named.has(arrival) { freed.push(event) }
    if named.find(arrival) is some(index) and not named.has(event) {
      onward = named[index + 1..].filter(other => other.is_journey_of(event.animal))
      stays.extend(pairs_in([arrival, event] + onward))
    }
  }

  own_pairs(events.filter(event => not freed.has(event))) + stays
}

// Every account that would bear this statement out, and keep the told orders, what's left of each
// animal's own order, and each pause's place.
fn Player.ways_to_fit(self, clauses: [Clause]) -> List<List<Event>> {
  (events, named) = (@account.events, clauses.map(clause => clause.event))
  pauses = steps_of(events).filter(step => not step.event.is_journey())
  arrangements(
    [],
    events + named.filter(event => not events.has(event)),
    @told + pairs_in(named) + own_pairs_left(events, named),
    clauses + pauses.map(step => Clause { event: step.event, start: step.start }),
  )
}

// These are all different, but an animal can come back to a place, or be sent where it already is.
const mixed_events: List<Event> = events_in(
  "f w l then r l then w o then w d then p then h w l then w o then r o then p then v w l then w d then p"
)

// Draws an account of up to six of those events, with some orders that are true of it.
fn draw_player(edit rng: random.Rng) -> Player {
  var player = Player { account: Account() }
  for event in rng.sample(mixed_events, 6) {
    _ = player.account.tell(statement.parse(event.words())) catch _ { continue }
  }

  for _ in 0..1 + rng.below(3) {
    chosen = rng.sample(player.account.events, 2 + rng.below(2))
    named = player.account.events.filter(event => chosen.has(event))
    player.account.tell_order(named)
    player.told.extend(pairs_in(named))
  }

  player
}

// Tells these events in order, or rewords one of them to that, and checks that every told order is
// kept if there's any way to keep them.
fn Player.check_keeping(take self, edit rng: random.Rng, named: [Event]) {
  steps = steps_of(@account.events)
  clauses = named.map(event => {
    start = steps.first_where(step => step.event == event)?.start
      else few_starts[rng.below(few_starts.size)]
    Clause { event, start: if rng.chance(0.3) { start } else { none } }
  })

  // A clause that could only mean a pause by moving it past a journey adds a second one instead, so
  // it isn't the statement that `ways_to_fit` would judge.
  for (earlier, later) in own_pairs(named) {
    if earlier.is_journey() != later.is_journey()
        and is_in_order([later, earlier], @account.events) {
      return
    }
  }

  (ways, told) = (@ways_to_fit(clauses), Statement { clauses, is_ordering: true })
  selected = if rng.chance(0.3) {
    @account.events.find_where(event => named.has(event))
  } else {
    none
  }

  _ = (if selected is some(at) { @account.reword(at, told) } else { @account.tell(told) }) catch _ {
    return
  }

  // A clause may add a second pause, and then the pairs can't tell the two apart.
  twins = @account.events.filter(event => @account.events.count(other => other == event) > 1)
  lost = @take_reversed().filter(pair => not twins.has(pair.0) and not twins.has(pair.1))
  expect ways.is_empty() or lost == []
}

test "new events reverse no told order, if they can go anywhere that keeps them all" (seed: Int) {
  set_time_limit(120s)
  var rng = random.new(seed)
  for _ in 0..10 {
    player = draw_player(edit rng)
    var named = draw_agreeing(edit rng, player.account.events, rng.below(3))
    for event in rng.sample(
      mixed_events.filter(event => not player.account.events.has(event)),
      1 + rng.below(3),
    ) {
      named.insert(rng.below(named.size + 1), event)
    }

    player.check_keeping(edit rng, named)
  }
}

test "a change to an animal's own order reverses no told order that could be kept" (seed: Int) {
  set_time_limit(120s)
  var rng = random.new(seed)
  for _ in 0..3 {
    player = draw_player(edit rng)
    fresh = rng.sample(mixed_events.filter(event => not player.account.events.has(event)), 1)
    for (earlier, later) in own_pairs(player.account.events) {
      others = (player.account.events + fresh).filter(event => event != earlier and event != later)
      player.check_keeping(edit rng, [later, earlier])
      for between in others { player.check_keeping(edit rng, [later, between, earlier]) }

      var named: List<Event> = [later, earlier]
      for event in rng.sample(others, 1 + rng.below(3)) {
        named.insert(rng.below(named.size + 1), event)
      }

      player.check_keeping(edit rng, named)
    }
  }
}

test "a reordered journey stops short of a told order, and leaves its animal's later events last" {
  (told, expected) = each(
    ("v t s before o r o", "v t d, v t s, o r o, v t l, v t n"),
    ("o r o before v t s", "v t d, o r o, v t l, v t s, v t n"),
  )
  lines = ["v t l", "v t s", "v t d", "v t n", "o r o", told, "v t d before o r o before v t l"]
  expect after_telling(lines) == expected
}

test "a pause that's taken along keeps its told order" {
  lines = [
    "f r l", "f r s", "f r o", "f p", "f r s before h p", "h p before f p", "f r o before f r l",
  ]
  expect is_in_order(events_in("f r s then h p then f p then f r l"), account_of(lines).events)
}

test "a new event that goes before one of its animal's drags none of the later ones along" {
  lines = ["f w o", "h w l", "f w l before h w s", "h r o before f w o before h w l"]
  expect after_telling(lines) == "h r o, f w o, h w l, f w l, h w s"
}

test "a new event goes late enough to keep a told order" {
  lines = ["v w l", "v w o before o w s", "v w d", "v w l before o w s before v w n"]
  expect after_telling(lines) == "v w l, v w o, o w s, v w d, v w n"
}

test "a new journey passes over a place where it would move a pause or go nowhere" {
  expect after_telling(["v w s", "o w n before v p", "v w o before o w n"])
    == "v w o, v w s, o w n, v p at stone"
  expect after_telling(["v w s", "o w n before v r o", "v w o before o w n"])
    == "v w o, v w s, o w n, v r o"
  expect after_telling(["o w n before v p", "v w o before o w n"]) == "v p at reeds, v w o, o w n"
}

test "one animal's new event leaves room for another's that can go only one place" {
  (one, other) = each(("h", "v"), ("v", "h"))
  lines = ["{other} w l", "{other} w s before {one} w l", "{one} w o then {other} p at log"]
  expect after_telling(lines) == "{other} w l, {one} w o, {other} p at log, {other} w s, {one} w l"
}

test "a statement that contradicts one told order still keeps another" {
  account =
    account_of(["o w s before v w l", "h p before d p", "v w o before o w s before d p before h p"])
  expect is_in_order(events_in("v w o then o w s then v w l"), account.events)
}

fn turn_of(event: Event, events: [Event]) -> Size {
  events.filter(other => other.animal == event.animal).find(event) else panic("it's there")
}

test "a new event that's told before another animal's goes as late as it can" (seed: Int) {
  set_time_limit(120s)
  var rng = random.new(seed)
  player = draw_player(edit rng)
  for event in events_in("f t s then h t l then f p") {
    for other in player.account.events {
      if other.animal == event.animal or player.account.events.has(event) { continue }
      clauses: List<Clause> = [Clause { event }, Clause { event: other }]
      latest = player.ways_to_fit(clauses).map(way => turn_of(event, way)).max() else continue
      var account = copy player.account
      _ = account.tell(Statement { clauses, is_ordering: true }) catch e {
        // With no told order in the way it goes last, where it may go nowhere.
        last = player.account.events.last_where(own => own.animal == event.animal)
          else panic("it has moved")
        expect e is :already_there(_, _)
          and not is_contradicted((last, other), player.told + own_pairs(player.account.events))
        continue
      }

      expect turn_of(event, account.events) == latest
    }
  }
}

// Every list of these events that's no longer than `size`.
fn all_stories(choices: [Event], size: Size) -> List<List<Event>> {
  var stories: List<List<Event>> = [[]]
  if size == 0 { return stories }
  for shorter in all_stories(choices, size - 1) {
    for event in choices { stories.push(shorter + [event]) }
  }

  stories
}

test "so is every pair of typed clauses, on every short account" {
  set_time_limit(120s)
  phrases = [
    "f r l",
    "f r o",
    "f r from den to oak",
    "f r from oak to log",
    "f p",
    "f p at log",
    "h w l",
  ]
  told = statement.parse("{each(phrases)} {each("then", "before")} {each(phrases)}")
  for events in all_stories(events_in("f r l then f r o then f p then h w l"), 4) {
    check_telling(events, told)
    for at in 0..events.size { check_rewording(events, at, told) }
  }
}

// Refusing a statement would satisfy the two tests above, so these say what has to be accepted.
test "a missed pause or journey can be put in wherever the animal has been" (
  events: List<Event>,
  which: u8,
) {
  if events.is_empty() { return }
  steps = steps_of(events)
  (animal, start) = (steps[which % steps.size].event.animal, steps[which % steps.size].start)
  unvisited = Place.all.filter(
    place => place != start
      and not steps.any(step => step.event.animal == animal and step.end == place)
  )
  for action in unvisited.map(place => story.Action.went(:ran, place)) + [story.Action.paused] {
    told = Statement {
      clauses: [Clause { event: Event { animal, action }, start }],
      is_ordering: false,
    }

    var account = account_with(events)
    last = account.tell(told)
    check_revision(events, steps, told, account.events, last)
  }
}
