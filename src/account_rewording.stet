// Guesses which clause of a rewording takes the place of the selected event.
part of account

// Returns the position of the clause that replaces the event at `at`.
fn stand_in(events: [Event], at: Size, statement: Statement) -> Size {
  // The event stays its animal's, if that animal has a clause which describes no other event.
  claim every clause in statement.clauses {
    if clause.event.animal == events[at].animal and every other in 0..events.size {
      other == at or not is_meant_at(events, other, clause)
    } {
      statement.clauses[result].event.animal == events[at].animal
    }
  }

  claim every index in 0..statement.clauses.size {
    if statement.is_ordering and bears_out_at(events, at, statement.clauses, index) {
      bears_out_at(events, at, statement.clauses, result)
    }
  }

  stand_in_if_true(events, at, statement)
    else stand_in_if_unchanged(events, at, statement)
    else likeliest_stand_in(events, at, statement)
}

// If the statement is an order that's already true, returns the clause that this event bears out.
fn stand_in_if_true(events: [Event], at: Size, statement: Statement) -> Size? {
  if not statement.is_ordering { return none }
  for index in 0..statement.clauses.size {
    if find_around(statement.clauses, index, events, at) is not none { return index }
  }

  none
}

// Of the clauses that describe this event as it is, returns the first that leaves room for the
// rest.
fn stand_in_if_unchanged(events: [Event], at: Size, statement: Statement) -> Size? {
  var entries = entries_of(events)
  for index, clause in statement.clauses {
    if not could_mean(clause, events, at) { continue }

    // A clause that has another event to mean leaves this one free for a later clause.
    entries[at].clause = if could_mean_another(clause, events, at) { none } else { index }
    if at < Search(entries, statement, index).window(is_choosing: false).due { return index }
  }

  none
}

// Returns the first of the clauses that are most like this event.
fn likeliest_stand_in(events: [Event], at: Size, statement: Statement) -> Size {
  replaced = events[at]
  statement.clauses.find_min_by(
    clause => stand_in_rank(
      clause.event == replaced,
      statement.is_ordering and could_mean_another(clause, events, at),
      clause.event.animal == replaced.animal,
      clause.event.destination() == replaced.destination(),
    )
  ) else 0
}

// The lowest is the likeliest. In "... after fox ran to log", that run is usually another event.
table stand_in_rank(
  same_event: Bool,
  means_another: Bool,
  same_animal: Bool,
  same_destination: Bool,
) -> Int {
  true  | _     | _     | _     => 0
  false | false | true  | _     => 1
  false | true  | true  | true  => 2
  false | false | false | _     => 3
  false | true  | true  | false => 4
  false | true  | false | _     => 5
}

fn could_mean(clause: Clause, events: [Event], at: Size) -> Bool {
  events[at] == clause.event
    and clause.allows_start(story.whereabouts(events[..at], clause.event.animal))
}

fn could_mean_another(clause: Clause, events: [Event], at: Size) -> Bool {
  any other in 0..events.size { other != at and could_mean(clause, events, other) }
}
