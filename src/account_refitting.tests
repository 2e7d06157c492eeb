// Keeping told orders when a statement adds an event, or changes an animal's own order.
import random
import ./game { Game, take_back, up }
import ./shorthand { account_of, after_telling, events_in }

// New events.

test "a new event goes early enough to keep a told order" {
  var game = Game(6)
  _ = game.press("otter walked to stone before vole walked to log\r")
  expect game.press("vole walked to oak before otter walked to stone\r").contains("✓ Solved")
  expect game.initials() == "v w o, o w s, v w l"
  _ = game.press(take_back)
  expect game.initials() == "o w s, v w l"

  game = Game(6)
  expect game.press("o w s then v w l\r{up}\t after v w o\r").contains("✓ Solved")
  expect game.initials() == "v w o, o w s, v w l"
}

test "a new journey or pause goes as late as the told orders allow" {
  var game = Game(1)
  game.tell_each("v w s, o w n before v w l, v w o before o w n")
  expect game.initials() == "v w s, v w o, o w n, v w l"

  game = Game(1)
  game.tell_each("o w s before v w l, v p before o w s")
  expect game.initials() == "v p at reeds, o w s, v w l"
}

test "a new event goes last if no told order is in the way, or its from contradicts one" {
  var game = Game(1)
  game.tell_each(
    each(
      "o w s, v w l, v w o before o w s",
      "o w s before v w l, vole walked from log to oak before o w s",
    )
  )
  expect game.initials() == "v w l, v w o, o w s"
}

test "a new event that goes before one of its animal's drags none of the later ones along" {
  lines = ["f w o", "h w l", "f w l before h w s", "h r o before f w o before h w l"]
  expect after_telling(lines) == "h r o, f w o, h w l, f w l, h w s"
}

test "a new event goes late enough to keep a told order" {
  lines = ["v w l", "v w o before o w s", "v w d", "v w l before o w s before v w n"]
  expect after_telling(lines) == "v w l, v w o, o w s, v w d, v w n"
}

test "a new journey passes over a place where it would move a pause or go nowhere" {
  expect after_telling(["v w s", "o w n before v p", "v w o before o w n"])
    == "v w o, v w s, o w n, v p at stone"
  expect after_telling(["v w s", "o w n before v r o", "v w o before o w n"])
    == "v w o, v w s, o w n, v r o"
  expect after_telling(["o w n before v p", "v w o before o w n"]) == "v p at reeds, v w o, o w n"
}

test "one animal's new event leaves room for another's that can go only one place" {
  (one, other) = each(("h", "v"), ("v", "h"))
  lines = ["{other} w l", "{other} w s before {one} w l", "{one} w o then {other} p at log"]
  expect after_telling(lines) == "{other} w l, {one} w o, {other} p at log, {other} w s, {one} w l"
}

test "a statement that contradicts one told order still keeps another" {
  account =
    account_of(["o w s before v w l", "h p before d p", "v w o before o w s before d p before h p"])
  expect is_in_order(events_in("v w o then o w s then v w l"), account.events)
}

// Changes to an animal's own order.

test "changing an animal's own order keeps a told order" {
  var game = Game(1)
  game.tell_each("v t l, o r o, v t d, o r r, o r r before v t l, v t d before o r o before v t l")
  expect game.initials() == "v t d, o r o, o r r, v t l"
}

test "a reordered journey stops short of a told order, and leaves its animal's later events last" {
  (order, expected) = each(
    ("v t s before o r o", "v t d, v t s, o r o, v t l, v t n"),
    ("o r o before v t s", "v t d, o r o, v t l, v t s, v t n"),
  )
  lines = ["v t l", "v t s", "v t d", "v t n", "o r o", order, "v t d before o r o before v t l"]
  expect after_telling(lines) == expected
}

test "a pause that's taken along keeps its told order" {
  lines = [
    "f r l", "f r s", "f r o", "f p", "f r s before h p", "h p before f p", "f r o before f r l",
  ]
  expect is_in_order(events_in("f r s then h p then f p then f r l"), account_of(lines).events)
}

// The rest compare small accounts with every arrangement of their events.

// Every way to go on from `done` with the events in `rest` that keeps these pairs in order, starts
// each of these clauses where it says, and has no journey going nowhere.
fn arrangements(
  done: [Event],
  rest: [Event],
  pairs: [(Event, Event)],
  clauses: [Clause],
) -> List<List<Event>> {
  if rest.is_empty() { return [copy done] }
  var found = List<List<Event>>()
  for at, event in rest {
    if pairs.any(((earlier, later)) => later == event and rest.has(earlier)) { continue }
    start = steps_of(done + [event])[done.size].start
    if event.destination() == start { continue }
    if clauses.any(clause => clause.event == event and (clause.start else start) != start) {
      continue
    }

    found.extend(arrangements(done + [event], rest[..at] + rest[at + 1..], pairs, clauses))
  }

  found
}

// If a statement changes an animal's own order, that no longer binds the events that it names. A
// journey takes its pauses along.
fn own_pairs_left(events: [Event], named: [Event]) -> List<(Event, Event)> {
  reordered = own_pairs(named)
    .filter(pair => is_in_order([pair.1, pair.0], events))
    .map(pair => pair.0.animal)
  var freed = List<Event>(), stays = List<(Event, Event)>()
  for at, event in events {
    if not reordered.has(event.animal) { continue }
    arrival = events[..at + 1].last_where(other => other.is_journey_of(event.animal)) else event
    if named.has(event) or named.has(arrival) { freed.push(event) }
    if named.find(arrival) is some(index) and not named.has(event) {
      onward = named[index + 1..].filter(other => other.is_journey_of(event.animal))
      stays.extend(pairs_in([arrival, event] + onward))
    }
  }

  own_pairs(events.filter(event => not freed.has(event))) + stays
}

// Every account that would bear this statement out, and keep the told orders, what's left of each
// animal's own order, and each pause's place.
fn Player.ways_to_fit(self, clauses: [Clause]) -> List<List<Event>> {
  (events, named) = (@account.events, clauses.map(clause => clause.event))
  pauses = steps_of(events).filter(step => not step.event.is_journey())
  arrangements(
    [],
    events + named.filter(event => not events.has(event)),
    @told_pairs + pairs_in(named) + own_pairs_left(events, named),
    clauses + pauses.map(step => Clause { event: step.event, start: step.start }),
  )
}

// These are all different, but an animal can come back to a place, or be sent where it already is.
const mixed_events: List<Event> = events_in(
  "f w l then r l then w o then w d then p then h w l then w o then r o then p "
    + "then v w l then w d then p"
)

// Draws an account of up to six of those events, with some orders that are true of it.
fn draw_player(edit rng: random.Rng) -> Player {
  var player = Player { account: Account() }
  for event in rng.sample(mixed_events, 6) {
    _ = player.account.tell(statement.parse(event.words())) catch _ { continue }
  }

  for _ in 0..1 + rng.below(3) {
    chosen = rng.sample(player.account.events, 2 + rng.below(2))
    named = player.account.events.filter(event => chosen.has(event))
    player.account.tell_order(named)
    player.told_pairs.extend(pairs_in(named))
  }

  player
}

// Tells these events in order, or rewords one of them to that, and checks that every told order is
// kept if there's any way to keep them.
fn Player.check_keeping(take self, edit rng: random.Rng, named: [Event]) {
  steps = steps_of(@account.events)
  clauses = named.map(event => {
    start = steps.first_where(step => step.event == event)?.start
      else few_starts[rng.below(few_starts.size)]
    Clause { event, start: if rng.chance(0.3) { start } else { none } }
  })

  // A clause that could only mean a pause by moving it past a journey adds a second one instead, so
  // it isn't the statement that `ways_to_fit` would judge.
  for (earlier, later) in own_pairs(named) {
    if earlier.is_journey() != later.is_journey()
        and is_in_order([later, earlier], @account.events) {
      return
    }
  }

  (ways, typed) = (@ways_to_fit(clauses), Statement { clauses, is_ordering: true })
  selected = if rng.chance(0.3) {
    @account.events.find_where(event => named.has(event))
  } else {
    none
  }

  _ = (if selected is some(at) {
    @account.reword(at, typed)
  } else {
    @account.tell(typed)
  }) catch _ {
    return
  }

  // A clause may add a second pause, and then the pairs can't tell the two apart.
  twins = @account.events.filter(event => @account.events.count(other => other == event) > 1)
  lost = @take_reversed().filter(pair => not twins.has(pair.0) and not twins.has(pair.1))
  expect ways.is_empty() or lost == []
}

test "new events reverse no told order, if they can go anywhere that keeps them all" (seed: Int) {
  set_time_limit(120s)
  var rng = random.new(seed)
  for _ in 0..10 {
    player = draw_player(edit rng)
    var named = draw_agreeing(edit rng, player.account.events, rng.below(3))
    for event in rng.sample(
      mixed_events.filter(event => not player.account.events.has(event)),
      1 + rng.below(3),
    ) {
      named.insert(rng.below(named.size + 1), event)
    }

    player.check_keeping(edit rng, named)
  }
}

test "a change to an animal's own order reverses no told order that could be kept" (seed: Int) {
  set_time_limit(120s)
  var rng = random.new(seed)
  for _ in 0..3 {
    player = draw_player(edit rng)
    fresh = rng.sample(mixed_events.filter(event => not player.account.events.has(event)), 1)
    for (earlier, later) in own_pairs(player.account.events) {
      others = (player.account.events + fresh).filter(event => event != earlier and event != later)
      player.check_keeping(edit rng, [later, earlier])
      for between in others { player.check_keeping(edit rng, [later, between, earlier]) }

      var named: List<Event> = [later, earlier]
      for event in rng.sample(others, 1 + rng.below(3)) {
        named.insert(rng.below(named.size + 1), event)
      }

      player.check_keeping(edit rng, named)
    }
  }
}

fn turn_of(event: Event, events: [Event]) -> Size {
  events.filter(other => other.animal == event.animal).find(event) else panic("it's there")
}

test "a new event that's told before another animal's goes as late as it can" (seed: Int) {
  set_time_limit(120s)
  var rng = random.new(seed)
  player = draw_player(edit rng)
  for event in events_in("f t s then h t l then f p") {
    for other in player.account.events {
      if other.animal == event.animal or player.account.events.has(event) { continue }
      clauses: List<Clause> = [Clause { event }, Clause { event: other }]
      latest = player.ways_to_fit(clauses).map(way => turn_of(event, way)).max() else continue
      var account = copy player.account
      _ = account.tell(Statement { clauses, is_ordering: true }) catch e {
        // With no told order in the way it goes last, where it may go nowhere.
        last = player.account.events.last_where(own => own.animal == event.animal)
          else panic("it has moved")
        expect e is :already_there(_, _)
          and not is_contradicted(
            (last, other),
            player.told_pairs + own_pairs(player.account.events),
          )
        continue
      }

      expect turn_of(event, account.events) == latest
    }
  }
}
