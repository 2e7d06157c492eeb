// Guesses which of the account's events a clause means, or else where its new event goes.
part of account

fn enter_clause(edit entries: List<Entry>, statement: Statement, index: Size) {
  claim if not statement.is_ordering
      and carries_on(old entries, statement.clauses, index)
      and goes_last(old entries, index, placed(statement.clauses, index)) {
    entries == old entries + [Entry { event: statement.clauses[index].event, clause: index }]
  }

  claim if is_named_from(old entries, statement.clauses) {
    is_named_from(entries, statement.clauses)
  }

  claim named_before(entries, index) == named_before(old entries, index)
  claim has_in_order(entries, index) == has_in_order(old entries, index) by {
    only_named_entries_count(entries, index, index)
    only_named_entries_count(old entries, index, index)
  }

  claim every deed: Deed { owed(entries, deed) == owed(old entries, deed) }
  claim every clause: Size {
    if has_entry(old entries, clause) { has_entry(entries, clause) }
  }

  claim every event: Event {
    0
      <= times_entered(entries, event) - times_entered(old entries, event)
      <= if statement.clauses[index].event == event { 1 } else { 0 }
  }

  (clause, acted) = (statement.clauses[index], trails_of(entries))
  span = if statement.is_ordering and not clause.event.is_journey() {
    span_for_pause(entries, acted, statement.clauses, index)
  } else {
    Span { start: 0, end: entries.size }
  }

  due = deadline(entries, acted, statement, index)
  if statement.is_ordering
      and find_meant(entries, acted, span, due, statement.clauses, index) is some(at) {
    entries[at].clause = index
  } else {
    at = room_for(entries, acted, span, due, index, placed(statement.clauses, index))
    entries.insert(at, Entry { event: clause.event, clause: index })
  }
}

// Returns a clause with any start that the later ones imply. In "paused then ran from den to oak",
// the pause is at the den.
fn placed(clauses: [Clause], index: Size) -> Clause {
  require index < clauses.size

  event = clauses[index].event
  distance = clauses[index..].find_where(
    clause => clause.event.animal == event.animal
      and (clause.event.is_journey() or clause.start is not none)
  ) else 0
  Clause { event, start: clauses[index + distance].start }
}

// The positions from which a clause's event may be taken.
data Span { start: Size, end: Size }

// Returns how many entries can go by before a clause's event, with its animal still to come to each
// event and place that its later clauses need.
fn deadline(entries: [Entry], acted: [Trail], statement: Statement, index: Size) -> Size {
  proved require acted.size == entries.size
  proved require every at, trail in acted { story.is_acted_out(trail, events_of(entries), at) }

  claim if not statement.is_ordering and carries_on(entries, statement.clauses, index) {
    result == entries.size
  }

  (clauses, animal) = (statement.clauses, statement.clauses[index].event.animal)
  start = after_last_named(entries, index, animal)
  reworded = entries.find_where(entry => entry.clause is some(own) and own > index)

  var end: Size = entries.size
  for later in reverse index + 1..clauses.size {
    invariant if not statement.is_ordering and carries_on(entries, clauses, index) {
      end == entries.size
    }

    (clause, span) = (clauses[later], Span { start, end })
    if clause.event.animal != animal { continue }
    if reworded is some(at) and entries[at].clause == later {
      if at >= start and clause.describes(acted[at]) { end = at }
    } else if statement.is_ordering
        and clause.event.is_journey()
        and find_told(entries, acted, span, clause) is some(at) {
      end = at
    } else if clause.start is some(place)
        and place != last_said_place(clauses[index..later], animal) {
      proof is_where_it_last_went(acted, events_of(entries), animal, entries.size)
      end = last_departure(acted, span, animal, place) else end
    }
  }

  end
}

// Returns where these clauses leave the animal, if any of them says.
fn last_said_place(clauses: [Clause], animal: Animal) -> Place? {
  claim result == said_place(clauses, animal)

  clause =
    try clauses.last_where(clause => clause.event.animal == animal and clause.end() is not none)
  clause.end()
}

// Returns the position of the journey in this span by which the animal last leaves a place, unless
// it's there when the span ends.
fn last_departure(acted: [Trail], span: Span, animal: Animal, place: Place) -> Size? {
  require span.end <= acted.size

  claim if result is some(at) {
    at < span.end and acted[at].event.animal == animal and every later in at..span.end {
      acted[later].event.animal != animal or acted[later].end() != place
    }
  }

  for at in reverse span.start..span.end {
    if acted[at].event.animal != animal { continue }
    if acted[at].end() == place { break }
    if acted[at].start == place { return at }
  }

  none
}

// Returns the position of the event that a clause means, if it was told already. Of several that
// are alike, it prefers one that leaves the animal's own events in the order that they're in.
fn find_meant(
  entries: [Entry],
  acted: [Trail],
  span: Span,
  due: Size,
  clauses: [Clause],
  index: Size,
) -> Size? {
  (clause, animal) = (clauses[index], clauses[index].event.animal)
  start = after_last_named(entries, index, animal)
  in_time = min(span.end, due)
  room = start + room_before(clauses[index + 1..], acted[start..], animal)
  for end in [min(in_time, room), in_time] {
    if find_told(entries, acted, Span { start, end }, clause) is some(at) { return at }
  }

  // One that's past its deadline has to be brought forward. For a pause, a new one that's in time
  // is better.
  latest = try find_told(entries, acted, span, clause)
  is_there_in_time = clause.allows_start(animal.home)
    or acted[..due].any(trail => trail.event.animal == animal and clause.allows_start(trail.end()))
  if entries[latest].is_fixed_pause() and is_there_in_time {
    find_told(entries, acted, Span { ..span, end: in_time }, clause)
  } else {
    latest
  }
}

// Returns how many of these trails can go by, with the rest still having this animal's clauses in
// order. A clause that has no trail in that order doesn't count.
fn room_before(clauses: [Clause], acted: [Trail], animal: Animal) -> Size {
  var room: Size = acted.size
  for clause in reverse clauses {
    if clause.event.animal != animal { continue }
    room = acted[..room].find_last_where(trail => clause.describes(trail)) else room
  }

  room
}

// Returns the position of the latest event in this span that the clause could mean.
fn find_told(entries: [Entry], acted: [Trail], span: Span, clause: Clause) -> Size? {
  for at in reverse span.start..span.end {
    if entries[at].clause is none and clause.describes(acted[at]) { return at }
  }

  none
}

// A pause from outside this span would have to pass a journey of its animal's to be in the
// statement's order, and would then be at another place.
fn span_for_pause(entries: [Entry], acted: [Trail], clauses: [Clause], index: Size) -> Span {
  animal = clauses[index].event.animal
  after_named = after_last_named(entries, index, animal)
  arrival = entries[..after_named].find_last_where(entry => entry.event.is_journey_of(animal))
  start = if arrival is some(at) { at + 1 } else { 0 }

  var unentered_clauses = copy clauses[index + 1..]
  for entry in entries {
    if entry.clause is some(reworded) and reworded > index {
      _ = unentered_clauses.remove(reworded - index - 1)
    }
  }

  later = journeys_meant(entries, acted, unentered_clauses, animal)
  end = later.min() else entries.size

  // If the arrival has yet to overtake one of those, only the pauses at its own end can go with it.
  Span { start, end: if end < start { next_journey(entries, start, animal) } else { end } }
}

// Returns the positions of this animal's journeys that these clauses would mean, as things stand.
fn journeys_meant(
  entries: [Entry],
  acted: [Trail],
  clauses: [Clause],
  animal: Animal,
) -> List<Size> {
  var unmatched = clauses.filter(clause => clause.event.is_journey_of(animal)), meant = List<Size>()
  for at, trail in reverse acted {
    if entries[at].clause is not none { continue }
    index = unmatched.find_last_where(clause => clause.describes(trail)) else continue
    _ = unmatched.remove(index)
    meant.push(at)
  }

  meant
}

// Returns the position of this animal's first journey from `start` on, or else that of the end.
fn next_journey(entries: [Entry], start: Size, animal: Animal) -> Size {
  distance =
    entries[start..].find_where(entry => entry.event.is_journey_of(animal)) else return entries.size
  start + distance
}

// Returns where a new event goes. It's its animal's next after any that the statement has already
// named. Otherwise it's as late as it can be, given where the clause says that it starts.
fn room_for(
  entries: [Entry],
  acted: [Trail],
  span: Span,
  due: Size,
  index: Size,
  clause: Clause,
) -> Size {
  proved require acted.size == entries.size
  proved require every at, trail in acted { story.is_acted_out(trail, events_of(entries), at) }

  claim if span.end == entries.size and due == entries.size and goes_last(entries, index, clause) {
    result == entries.size
  }

  animal = clause.event.animal
  var gaps = List<(Size, Place)>()
  for at, trail in acted {
    invariant every gap in gaps { gap.0 < at and entries[gap.0].event.animal == animal }

    would_move_pause = clause.event.is_journey() and entries[at].is_fixed_pause()
    if trail.event.animal == animal and not would_move_pause { gaps.push((at, trail.start)) }
  }

  gaps.push((entries.size, story.whereabouts(entries.map(entry => entry.event), animal)))
  gaps.retain(((_, place)) => clause.allows_start(place))
  if gaps.any(((at, _)) => at <= span.end) { gaps.retain(((at, _)) => at <= span.end) }
  if clause.start is not none and gaps.any(((at, _)) => at <= due) {
    gaps.retain(((at, _)) => at <= due)
  }

  prove every gap in gaps {
    gap.0 == entries.size or (gap.0 < entries.size and entries[gap.0].event.animal == animal)
  }

  gap = match last_named(entries, index, animal) {
    some(previous) => gaps.first_where(((at, _)) => at > previous)
    none => gaps.last()
  }

  // If the animal is never where the clause says, `check_starts` refuses the statement.
  if gap is some((at, _)) { at } else { entries.size }
}
