import random { Rng }
import ./account { Account }
import ./statement
import ./tides { Tide }

// Far more than any of these accounts needs, so reaching it means that the steps go round in
// circles.
const too_many_steps = 100

fn account_of(lines: [Str]) -> Account {
  var told = Account()
  for line in lines { _ = told.tell(statement.parse(line)) }
  told
}

fn own_trails(events: [Event]) -> List<Trail> {
  story.trails(events).sorted_by(trail => Int(trail.event.animal))
}

// Judges an offered order by its words.
fn check_order(real: Mud, cell: Cell, before: [Event], line: Str) {
  named = statement.parse(line).clauses.map(clause => {
    story.trails(before).first_where(trail => clause.describes(trail)) else panic("it's been told")
  })

  expect named.all(trail => trail.stamps.any(stamp => stamp.cell == cell))
  expect named[named.size - 1].stamps.any(
    stamp => stamp.cell == cell and stamp.print == real.at(cell)
  )
}

// Takes the offered steps until the tide is solved, checks each, and returns their words.
fn follow_hints(tide: Tide, take told: Account) -> List<Text> {
  var taken = List<Text>()
  while story.act_out(told.events) != tide.real {
    expect taken.size < too_many_steps
    (before, mine) = (told.events, story.act_out(told.events))
    goal = story.fitting_order(before, tide.real) else panic("reordering is enough")
    hint = reordering_hint(tide.real, story.trails(before), goal, glowing_cells(tide.real, mine))
    expect mine.at(hint.cell) != tide.real.at(hint.cell)

    line = hint.step.statement() else panic("it's a statement")
    check_order(tide.real, hint.cell, before, line)
    _ = told.tell(statement.parse(line))
    expect told.events != before and own_trails(told.events) == own_trails(before)
    taken.push(line)
  }

  taken
}

test "the step names just the two trails that cross" {
  expect follow_hints(Tide(5), account_of(["f r l", "h w p", "v w d"]))
    == ["vole walked from reeds to den before heron walked from nest to pool"]
}

test "an account that isn't what happened is only reordered, if that's enough" {
  expect follow_hints(Tide(3), account_of(["f p then r r then h w p"]))
    == ["heron walked from nest to pool before fox ran from den to reeds"]
}

test "a trail that's been told twice is named twice, if once would already be true" {
  told = account_of(["h w p then f r r then h w n then h w p"])
  expect follow_hints(Tide(3), told) == [
    "heron walked from nest to pool then heron walked from nest to pool "
      + "before fox ran from den to reeds",
  ]
}

// Tells the tide's events in a random order that keeps each animal's own, along with laps and
// pauses that leave no trace. Then it tells random orders, right or wrong.
fn shuffled_account(edit rng: Rng, tide: Tide) -> Account {
  var events = copy tide.events
  for _ in 0..rng.below(12) {
    at = rng.below(events.size)
    trail = story.trails(events)[at]
    animal = trail.event.animal
    unseen: List<Event> = if trail.event.action is :went(gait, _) and rng.chance(0.7) {
      [trail.event, Event { animal, action: :went(gait, trail.start) }]
    } else {
      [Event { animal, action: :paused }]
    }

    longer = events[..at] + unseen + events[at..]
    if story.act_out(longer) == tide.real { events = longer }
  }

  var turns = events.map(event => event.animal), lines = List<Text>(), told = Account()
  rng.shuffle(edit turns)
  for animal in turns {
    lines.push(
      events.remove(events.find_where(event => event.animal == animal) else panic("it has a turn"))
        .words()
    )
  }

  for line in if rng.chance(0.5) { [lines.join(" then ")].list() } else { lines } {
    _ = told.tell(statement.parse(line))
  }

  for _ in 0..rng.below(20) {
    acted = story.trails(told.events)
    (one, other) = (acted[rng.below(acted.size)], acted[rng.below(acted.size)])
    if one.event.animal == other.event.animal { continue }
    _ = told.tell(statement.parse("{one.words()} before {other.words()}"))
  }

  told
}

test "the steps put any shuffled account in order, whatever orders were told" (seed: Int) {
  set_time_limit(120s)
  var rng = random.new(seed)
  tide = Tide(1 + rng.below(300))
  for _ in 0..5 {
    told = shuffled_account(edit rng, tide)
    expect story.fitting_order(told.events, tide.real) is not none
    _ = follow_hints(tide, told)
  }
}
