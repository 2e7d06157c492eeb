// Guesses which clause of a rewording takes the place of the selected event.
part of account

// Returns the position of the clause that replaces the event at `at`.
fn stand_in(events: [Event], at: Size, statement: Statement) -> Size {
  // The event stays its animal's, if that animal has a clause which describes no other event.
  claim every clause in statement.clauses {
    if clause.event.animal == events[at].animal and every other in 0..events.size {
      other == at or not is_meant_at(events, other, clause)
    } {
      statement.clauses[result].event.animal == events[at].animal
    }
  }

  claim every index in 0..statement.clauses.size {
    if statement.is_ordering and bears_out_at(events, at, statement.clauses, index) {
      bears_out_at(events, at, statement.clauses, result)
    }
  }

  for index in 0..statement.clauses.size {
    if statement.is_ordering and find_around(statement.clauses, index, events, at) is not none {
      return index
    }
  }

  // Of several clauses that could be this event, it's the first that leaves room for the rest.
  var entries = entries_of(events)
  for index, clause in statement.clauses {
    invariant events_of(entries) == events

    // A clause that has another event to mean leaves this one free for a later clause.
    entries[at].clause = if could_mean_another(clause, events, at) { none } else { index }
    if could_mean(clause, events, at)
        and at < Search(entries, statement, index).window(is_choosing: false).due {
      return index
    }
  }

  replaced = events[at]
  statement.clauses.find_where(clause => clause.event == replaced)
    else statement.clauses.find_min_by(
      clause => stand_in_rank(
        statement.is_ordering and could_mean_another(clause, events, at),
        clause.event.animal == replaced.animal,
        clause.event.destination() == replaced.destination(),
      )
    )
    else 0
}

// The lowest is the likeliest. In "... after fox ran to log", that run is usually another event.
table stand_in_rank(is_told: Bool, same_animal: Bool, same_destination: Bool) -> Int {
  false | true  | _     => 1
  true  | true  | true  => 2
  false | false | _     => 3
  true  | true  | false => 4
  true  | false | _     => 5
}

fn could_mean(clause: Clause, events: [Event], at: Size) -> Bool {
  events[at] == clause.event
    and clause.allows_start(story.whereabouts(events[..at], clause.event.animal))
}

fn could_mean_another(clause: Clause, events: [Event], at: Size) -> Bool {
  any other in 0..events.size { other != at and could_mean(clause, events, other) }
}
