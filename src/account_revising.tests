// The rules that hold for any statement, tried on generated ones.
import random
import ./shorthand { events_in }

type Mention = told(u8) | fresh(Event)

test "a statement's events end up in its order, and no event is lost or made up" (
  events: List<Event>,
  mentions: List<Mention>,
  is_ordering: Bool,
) {
  if events.is_empty() or mentions.is_empty() { return }
  named = mentions.map(mention => match mention {
    :told(at) => events[at % events.size]
    :fresh(event) => event
  })

  var account = account_with(events)
  last = account.tell(Statement {
    clauses: named.map(event => Clause { event }),
    is_ordering,
  }) catch e {
    expect e is :already_there(_, _) and account.events == events
    return
  }

  expect is_in_order(named, account.events) and named.last() == account.events[last]
  for event in events + account.events {
    (had, said) = (events.count(other => other == event), named.count(other => other == event))
    expect had <= account.events.count(other => other == event) <= had + said
  }
}

test "any statement, told or reworded, is acted out in order and loses nothing" (seed: Int) {
  var rng = random.new(seed)
  for _ in 0..30 {
    events = draw_events(edit rng, 1 + rng.below(8))
    clauses = List.filled_by(1 + rng.below(4), _ => Clause {
      event: few_events[rng.below(few_events.size)],
      start: few_starts[rng.below(few_starts.size)],
    })

    typed = Statement { clauses, is_ordering: rng.chance(0.7) }
    check_telling(events, typed)
    check_rewording(events, rng.below(events.size), typed)
  }
}

test "each of a run of statements is acted out in order and loses nothing" (seed: Int) {
  var rng = random.new(seed), account = account_with(draw_events(edit rng, 3))
  for _ in 0..15 {
    clauses = draw_events(edit rng, 2 + rng.below(3))
      .map(event => Clause { event, start: few_starts[rng.below(few_starts.size)] })
    (before, typed) = (account, Statement { clauses, is_ordering: rng.chance(0.8) })
    last = account.tell(typed) catch e {
      expect account == before and e is not :moves_pause(_, _)
      continue
    }

    check_revision(before.events, steps_of(before.events), typed, account.events, last)
  }
}

// Every list of these events that's no longer than `size`.
fn all_stories(choices: [Event], size: Size) -> List<List<Event>> {
  var stories: List<List<Event>> = [[]]
  if size == 0 { return stories }
  for shorter in all_stories(choices, size - 1) {
    for event in choices { stories.push(shorter + [event]) }
  }

  stories
}

test "every pair of typed clauses is acted out in order and loses nothing, on every short account" {
  set_time_limit(120s)
  phrases = [
    "f r l",
    "f r o",
    "f r from den to oak",
    "f r from oak to log",
    "f p",
    "f p at log",
    "h w l",
  ]
  typed = statement.parse("{each(phrases)} {each("then", "before")} {each(phrases)}")
  for events in all_stories(events_in("f r l then f r o then f p then h w l"), 4) {
    check_telling(events, typed)
    for at in 0..events.size { check_rewording(events, at, typed) }
  }
}

// Those allow most statements to be refused, so the rest say what has to be accepted.

test "putting one animal before another is never refused, and changes no trail" (
  events: List<Event>,
  one: u8,
  other: u8,
) {
  if events.is_empty() { return }
  named = [events[one % events.size], events[other % events.size]]
  if named[0].animal == named[1].animal { return }
  var account = account_with(events)
  account.tell_order(named)
  expect is_in_order(named, account.events)
  expect story.trails(account.events).sorted_by(trail => Int(trail.event.animal))
    == story.trails(events).sorted_by(trail => Int(trail.event.animal))
}

test "an order that agrees with each animal's own is accepted, and changes no trail" (seed: Int) {
  var rng = random.new(seed)
  for _ in 0..30 {
    events = draw_events(edit rng, 2 + rng.below(7))
    var steps = steps_of(events), clauses = List<Clause>()
    while not steps.is_empty() {
      animal = steps[rng.below(steps.size)].event.animal
      step =
        steps.remove(steps.find_where(own => own.event.animal == animal) else panic("it has one"))
      if clauses.is_empty() or rng.chance(0.6) {
        clauses.push(Clause {
          event: step.event,
          start: if rng.chance(0.3) { step.start } else { none },
        })
      }
    }

    var account = account_with(events)
    _ = account.tell(Statement { clauses, is_ordering: true })
    expect steps_of(account.events).sorted_by(step => Int(step.event.animal))
      == steps_of(events).sorted_by(step => Int(step.event.animal))
  }
}

test "a missed pause or journey can be put in wherever the animal has been" (
  events: List<Event>,
  which: u8,
) {
  if events.is_empty() { return }
  steps = steps_of(events)
  (animal, start) = (steps[which % steps.size].event.animal, steps[which % steps.size].start)
  unvisited = Place.all.filter(
    place => place != start
      and not steps.any(step => step.event.animal == animal and step.end == place)
  )
  for action in unvisited.map(place => story.Action.went(:ran, place)) + [story.Action.paused] {
    typed = Statement {
      clauses: [Clause { event: Event { animal, action }, start }],
      is_ordering: false,
    }

    var account = account_with(events)
    last = account.tell(typed)
    check_revision(events, steps, typed, account.events, last)
  }
}
