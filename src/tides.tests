import ./account { Account }
import ./statement { Clause, Statement }

fn explains(tide: Tide, events: [Event]) -> Bool {
  mud.is_explained(tide.real, story.act_out(events))
}

fn sample_tides() -> List<Tide> {
  List.filled_by(300, at => Tide(at + 1)) + [Tide(549), Tide(2220), Tide(Int.max_value())]
}

test "every tide can be solved by typing what happened" {
  for tide in sample_tides() {
    var account = Account()
    for event in tide.events {
      expect not explains(tide, account.events)
      _ = account.tell(statement.parse(event.words()))
    }

    expect explains(tide, account.events)
  }
}

test "every tide can be solved by telling each animal's events, and then each overlap once" {
  for tide in sample_tides() {
    var account = Account()
    for event in tide.events.sorted_by(event => Int(event.animal)) {
      _ = account.tell(statement.parse(event.words()))
    }

    acted = story.trails(tide.events)
    on_top = story.top_trails(acted)
    for under in reverse acted {
      for top in Set.of(under.stamps.map(stamp => on_top[stamp.cell])) {
        if acted[top].event.animal == under.event.animal { continue }
        clauses =
          [under, acted[top]].map(trail => Clause { event: trail.event, start: trail.start })
        _ = account.tell(Statement { clauses, is_ordering: true })
      }
    }

    expect explains(tide, account.events)
  }
}

test "no trail, pause or speed is hidden" {
  for tide in sample_tides() {
    for at, event in tide.events {
      expect not explains(tide, tide.events[..at] + tide.events[at + 1..])
      :went(gait, to) = event.action else continue
      for other in Gait.all {
        var changed = copy tide.events
        changed[at].action = :went(other, to)
        expect explains(tide, changed) == (other == gait)
      }
    }
  }
}

test "the lessons are legible, and bring in overlaps one at a time" {
  acted = List.filled_by(lessons.size, at => story.trails(Tide(at + 1).events))
  expect acted.all(trails => is_legible(trails))
  expect acted.map(trails => overlaps(trails)) == [0, 0, 1, 0, 1, 2]
}

test "a run in the animal's own footprints isn't legible" {
  truth =
    statement.parse("heron walked to pool then ran to oak then trotted to nest then ran to pool")
  acted = story.trails(truth.clauses.map(clause => clause.event))
  expect is_legible(acted[..3]) and not is_legible(acted)
}

test "tangles grow up to a limit" {
  expect [7, 8, 9, 18, 19, 1000].map(number => Tide(number).events.size) == [5, 5, 6, 10, 11, 11]
}

test "the order matters in every tangle" {
  for tide in sample_tides()[lessons.size..] {
    // These two orders disagree about every pair of animals.
    one_way = tide.events.sorted_by(event => Int(event.animal))
    other_way = tide.events.sorted_by(event => -Int(event.animal))
    expect not (explains(tide, one_way) and explains(tide, other_way))
  }
}
