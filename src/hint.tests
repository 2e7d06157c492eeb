import random { Rng }
import ./animals { Gait }
import ./ground { Place }
import ./shorthand { account_of }
import ./statement

// Far more than any of these accounts needs, so reaching it means that the steps go round in
// circles.
const too_many_steps = 150

fn own_trails(events: [Event]) -> List<Trail> {
  story.trails(events).sorted_by(trail => Int(trail.event.animal))
}

// Judges an offered order by its words.
fn check_order(real: Mud, cell: Cell, before: [Event], line: Str) {
  named = statement.parse(line).clauses.map(clause => {
    story.trails(before).first_where(trail => clause.describes(trail)) else panic("it's been told")
  })

  expect named.all(trail => trail.stamps.any(stamp => stamp.cell == cell))
  expect named[named.size - 1].stamps.any(
    stamp => stamp.cell == cell and stamp.print == real.at(cell)
  )
}

// Takes the offered steps until the tide is solved, checks each, and returns their words.
fn follow_hints(tide: Tide, take account: Account) -> List<Text> {
  var taken = List<Text>()
  while story.act_out(account.events) != tide.real {
    expect taken.size < too_many_steps
    (before, mine, hint) = (account.events, story.act_out(account.events), Hint(tide, account))
    expect mine.at(hint.cell) != tide.real.at(hint.cell)
    animals = [mine.at(hint.cell)?.animal, tide.real.at(hint.cell)?.animal]

    if hint.step is :remove(at) {
      expect animals.has(before[at].animal)
      taken.push("remove {story.trails(before)[at].words()}")
      account.remove(at)
    } else {
      line = hint.step.statement() else panic("it's a statement")
      said = statement.parse(line)
      expect said.clauses.all(clause => animals.has(clause.event.animal))
      if said.clauses.size > 1 { check_order(tide.real, hint.cell, before, line) }
      taken.push(line)
      _ = account.tell(said)
    }

    expect account.events != before
    if story.fitting_order(before, tide.real) is not none {
      expect own_trails(account.events) == own_trails(before)
    }
  }

  taken
}

test "the step names just the two trails that cross" {
  expect follow_hints(Tide(5), account_of(["f r l", "h w p", "v w d"]))
    == ["vole walked from reeds to den before heron walked from nest to pool"]
}

test "an account that isn't what happened is only reordered, if that's enough" {
  expect follow_hints(Tide(3), account_of(["f p then r r then h w p"]))
    == ["heron walked from nest to pool before fox ran from den to reeds"]
}

test "a trail that's been told twice is named twice, if once would already be true" {
  account = account_of(["h w p then f r r then h w n then h w p"])
  expect follow_hints(Tide(3), account) == [
    "heron walked from nest to pool then heron walked from nest to pool "
      + "before fox ran from den to reeds",
  ]
}

// Tells the tide's events in a random order that keeps each animal's own, along with laps and
// pauses that leave no trace. Then it tells random orders, right or wrong.
fn shuffled_account(edit rng: Rng, tide: Tide) -> Account {
  var events = copy tide.events
  for _ in 0..rng.below(12) {
    at = rng.below(events.size)
    trail = story.trails(events)[at]
    animal = trail.event.animal
    unseen: List<Event> = if trail.event.action is :went(gait, _) and rng.chance(0.7) {
      [trail.event, Event { animal, action: :went(gait, trail.start) }]
    } else {
      [Event { animal, action: :paused }]
    }

    longer = events[..at] + unseen + events[at..]
    if story.act_out(longer) == tide.real { events = longer }
  }

  var turns = events.map(event => event.animal), lines = List<Text>(), account = Account()
  rng.shuffle(edit turns)
  for animal in turns {
    lines.push(
      events.remove(events.find_where(event => event.animal == animal) else panic("it has a turn"))
        .words()
    )
  }

  for line in if rng.chance(0.5) { [lines.join(" then ")].list() } else { lines } {
    _ = account.tell(statement.parse(line))
  }

  for _ in 0..rng.below(20) {
    acted = story.trails(account.events)
    (one, other) = (acted[rng.below(acted.size)], acted[rng.below(acted.size)])
    if one.event.animal == other.event.animal { continue }
    _ = account.tell(statement.parse("{one.words()} before {other.words()}"))
  }

  account
}

test "the steps put any shuffled account in order, whatever orders were told" (seed: Int) {
  set_time_limit(120s)
  var rng = random.new(seed)
  tide = Tide(1 + rng.below(300))
  for _ in 0..5 {
    account = shuffled_account(edit rng, tide)
    expect story.fitting_order(account.events, tide.real).map(order => story.act_out(order))
      == tide.real
    _ = follow_hints(tide, account)
  }
}

test "a wrong gait is taken out and told again, and a missed pause is put in" {
  expect follow_hints(Tide(4), account_of(["o r s", "o r d"])) == [
    "remove otter ran from pool to stone",
    "otter walked from pool to stone",
    "otter paused at stone",
  ]
}

test "an event that was missed or made up costs none of those after it" {
  expect follow_hints(Tide(4), account_of(["o p then r d"]))
    == ["remove otter paused at pool", "otter walked from pool to stone", "otter paused at stone"]
  expect follow_hints(Tide(4), account_of(["o r d then w s then p then r d"]))
    == ["remove otter ran from pool to den"]
}

test "an event that leaves no trace isn't blamed for another animal's mistake" {
  expect follow_hints(Tide(3), account_of(["f p then r r", "h w p", "v r l"])) == [
    "remove vole ran from reeds to log",
    "heron walked from nest to pool before fox ran from den to reeds",
  ]
}

test "from the empty account, each step adds an event or an order" {
  tide = Tide(each(1..=40))
  expect follow_hints(tide, Account()).all(step => not step.starts_with("remove"))
}

fn random_event(edit rng: Rng) -> Event {
  (gait, to) = (Gait.all[rng.below(Gait.all.size)], Place.all[rng.below(Place.all.size)])
  action: story.Action = if rng.chance(0.2) { :paused } else { :went(gait, to) }
  Event { animal: Animal.all[rng.below(Animal.all.size)], action }
}

// Does any of the things that a player can do to an account, which may be refused.
fn meddle(edit rng: Rng, edit account: Account) {
  words = random_event(edit rng).words()
  acted = story.trails(account.events)
  if acted.is_empty() { return }
  (at, other) = (rng.below(acted.size), rng.below(acted.size))
  _ = match rng.below(6) {
    0 => {
      account.remove(at)
      0
    }
    1 => {
      account.swap(at, other)
      0
    }
    2 => account.reword(at, statement.parse(words))
    3 => account.tell(statement.parse("{words} before {acted[at].words()}"))
    4 => account.tell(
      statement.parse("{acted[at].event.words()} before {acted[other].event.words()}")
    )
    else => account.tell(statement.parse(acted[at].event.words()))
  } catch _ {
    0
  }
}

test "the steps solve any tide, from whatever account" (seed: Int) {
  set_time_limit(120s)
  var rng = random.new(seed)
  tide = Tide(1 + rng.below(300))
  for slips in [1, 2, 5, 30] {
    var account = shuffled_account(edit rng, tide)
    for _ in 0..slips { meddle(edit rng, edit account) }
    _ = follow_hints(tide, account)
  }
}

test "a wrong event that's out of sight is removed once the order has brought it to light" {
  account = account_of([
    "o p then p then f w s then o r n then h r l then w r then r n",
    "v r o then t s then d w n then w r then f r n then d t d",
  ])
  expect follow_hints(Tide(217), account) == [
    "vole ran from reeds to oak before fox walked from den to stone",
    "deer walked from nest to reeds before vole ran from reeds to oak",
    "remove heron ran from reeds to nest",
  ]
}

test "a player who has the right events is never told an order that didn't happen" {
  (tide, direction) = (Tide(each(1..=60)), each(1, -1))
  by_animal = tide.events.sorted_by(event => direction * Int(event.animal))
  var account = Account(), truth = Account()
  for event in by_animal { _ = account.tell(statement.parse(event.words())) }
  for event in tide.events { _ = truth.tell(statement.parse(event.words())) }
  for line in follow_hints(tide, account) {
    _ = truth.tell(statement.parse(line))
    expect truth.events == tide.events
  }
}
