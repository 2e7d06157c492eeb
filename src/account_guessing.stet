// Guesses which of the account's events a clause means, or else where its new event goes.
part of account

// Names the entry that a clause means, or adds one. It may not be in the statement's order yet.
fn enter_clause(edit entries: List<Entry>, statement: Statement, index: Size) {
  claim if not statement.is_ordering
      and carries_on(old entries, statement.clauses, index)
      and goes_last(old entries, index, placed(statement.clauses, index)) {
    entries == old entries + [Entry { event: statement.clauses[index].event, clause: index }]
  }

  claim if is_named_from(old entries, statement.clauses) {
    is_named_from(entries, statement.clauses)
  }

  claim named_before(entries, index) == named_before(old entries, index)
  claim has_in_order(entries, index) == has_in_order(old entries, index) by {
    only_named_entries_count(entries, index, index)
    only_named_entries_count(old entries, index, index)
  }

  claim every deed: Deed { owed(entries, deed) == owed(old entries, deed) }
  claim every clause: Size {
    if has_entry(old entries, clause) { has_entry(entries, clause) }
  }

  claim every event: Event {
    0
      <= times_entered(entries, event) - times_entered(old entries, event)
      <= if statement.clauses[index].event == event { 1 } else { 0 }
  }

  search = Search(entries, statement, index)
  window = search.window(is_choosing: statement.is_ordering)
  if statement.is_ordering and search.find_meant(window) is some(at) {
    entries[at].clause = index
  } else {
    at = search.room_for_new(window)
    entries.insert(at, Entry { event: statement.clauses[index].event, clause: index })
  }
}

// The search for the event of the clause at `index`, once the clauses before it have theirs.
type Search {
  entries: [Entry],
  outings: List<Outing>,
  statement: read Statement,
  index: Size,
  clause: Clause,
  animal: Animal,
}

fn Search.new(entries: [Entry], statement: Statement, index: Size) -> Search {
  clause = statement.clauses[index]
  outings = story.outings(entries.map(entry => entry.event))
  Search { entries, outings, statement, index, clause, animal: clause.event.animal }
}

spec fn Search.is_consistent(self) -> Bool {
  @statement.clauses.get(@index) == @clause
    and @animal == @clause.event.animal
    and story.are_outings_of(@outings, events_of(@entries))
}

fn Search.is_own(self, at: Size) -> Bool { @entries[at].event.animal == @animal }

// The positions from `start` up to, but not including, `end`.
data Span { start: Size, end: Size }

// The room that the statement's other clauses leave for this one's event. The last three fields
// limit how late it may be, the firmest first.
data Window {
  // The position after the last of its animal's events that an earlier clause names.
  start: Size,
  // A pause from outside this span would have to pass a journey of its animal's to be in the
  // statement's order, and would then be at another place. A journey may come from anywhere.
  reach: Span,
  // Past here, the animal would miss a journey or a place that a later clause needs.
  due: Size,
  // Past here, an event that fits a later clause would have to be moved, or added again.
  undisturbed: Size,
}

// Works back from the animal's last clause, each of which narrows the window for those before it.
// `reach` and `undisturbed` are narrowed only if the caller is choosing which entry the clause
// means.
fn Search.window(self, is_choosing: Bool) -> Window {
  proved require @is_consistent()

  claim result.start == after_last_named(@entries, @index, @animal)
  claim if not is_choosing { result.reach.end == @entries.size }
  spec is_sequel = not @statement.is_ordering and carries_on(@entries, @statement.clauses, @index)
  claim if is_sequel { result.due == @entries.size }

  start = after_last_named(@entries, @index, @animal)
  reworded = @entries.find_where(entry => entry.is_reworded_after(@index))
  is_choosing_pause = is_choosing and not @clause.event.is_journey()
  var journeys = if is_choosing_pause { @unnamed_journeys() } else { List<Size>() }
  var due: Size = @entries.size, undisturbed: Size = @entries.size, departure: Size = @entries.size
  for later in reverse @index + 1..@statement.clauses.size {
    clause = @statement.clauses[later]
    if clause.event.animal != @animal { continue }
    if is_choosing
        and @outings[start..undisturbed].find_last_where(outing => clause.fits(outing))
          is some(distance) {
      undisturbed = start + distance
    }

    // The reworded entry is its clause's already, so there's none to look for.
    if reworded is some(at) and @entries[at].clause == later {
      if at >= start and clause.fits(@outings[at]) { due = at }
    } else {
      due = @find_needed(later, Span { start, end: due }) else due
      if @take_journey(edit journeys, clause) is some(at) { departure = min(departure, at) }
    }
  }

  reach = if is_choosing_pause {
    @reach_of_pause(start, departure)
  } else {
    Span { start: 0, end: @entries.size }
  }

  Window { start, reach, due, undisturbed }
}

// Returns the position of the event in this span that has to be still to come for a later clause to
// be true. That's the journey which it means, or the one which leaves the place where it starts.
fn Search.find_needed(self, later: Size, span: Span) -> Size? {
  proved require @is_consistent() and @index < later < @statement.clauses.size

  claim if not @statement.is_ordering
      and carries_on(@entries, @statement.clauses, @index)
      and @statement.clauses[later].event.animal == @animal
      and span.end == @entries.size {
    result is none
  }

  clause = @statement.clauses[later]
  if @statement.is_ordering
      and clause.event.is_journey()
      and @find_unnamed(clause, span) is some(at) {
    return at
  }

  // It needs no visit of the account's, if the statement itself takes the animal there.
  place = try clause.start
  if place == last_said_place(@statement.clauses[@index..later], @animal) { return none }
  @last_departure(place, span)
}

// Returns where these clauses leave the animal, if any of them says.
fn last_said_place(clauses: [Clause], animal: Animal) -> Place? {
  claim result == said_place(clauses, animal)

  clause =
    try clauses.last_where(clause => clause.event.animal == animal and clause.end() is not none)
  clause.end()
}

// Returns the position of the journey in this span by which the animal last leaves a place, unless
// it's there when the span ends.
fn Search.last_departure(self, place: Place, span: Span) -> Size? {
  proved require @is_consistent()
  require span.end <= @entries.size

  spec is_there = story.place_after(events_of(@entries)[..span.end], @animal) == place
  claim if is_there { result is none }

  for at in reverse span.start..span.end {
    invariant if is_there {
      story.place_after(events_of(@entries)[..at], @animal) == place
    }

    if not @is_own(at) { continue }
    if @outings[at].end() == place { break }
    if @outings[at].start == place { return at }
  }

  none
}

fn Search.unnamed_journeys(self) -> List<Size> {
  var positions = List<Size>()
  for at, entry in @entries {
    if entry.clause is none and entry.event.is_journey_of(@animal) { positions.push(at) }
  }

  positions
}

// Removes and returns the latest of these positions that the clause could mean.
fn Search.take_journey(self, edit journeys: List<Size>, clause: Clause) -> Size? {
  if not clause.event.is_journey() { return none }
  found = try journeys.find_last_where(at => clause.fits(@outings[at]))
  journeys.remove(found)
}

// Returns the span from the animal's last arrival before `start` to `departure`, which is the first
// of its journeys that a later clause would mean.
fn Search.reach_of_pause(self, start: Size, departure: Size) -> Span {
  arrival = @entries[..start].find_last_where(entry => entry.event.is_journey_of(@animal))
    else return Span { start: 0, end: departure }

  // If the arrival has yet to overtake that one, only the pauses at its own end can go with it.
  end = if departure <= arrival { next_journey(@entries, arrival + 1, @animal) } else { departure }
  Span { start: arrival + 1, end }
}

// Returns the position of this animal's first journey from `start` on, or else that of the end.
fn next_journey(entries: [Entry], start: Size, animal: Animal) -> Size {
  distance =
    entries[start..].find_where(entry => entry.event.is_journey_of(animal)) else return entries.size
  start + distance
}

// Returns the position of the latest entry in this span that fits the clause and isn't named yet.
fn Search.find_unnamed(self, clause: Clause, span: Span) -> Size? {
  for at in reverse span.start..span.end {
    if clause.fits(@outings[at]) and @entries[at].clause is none { return at }
  }

  none
}

// Returns the position of the event that the clause means, if it was told already. Of several that
// are alike, it prefers one that leaves the animal's own events in the order that they're in.
fn Search.find_meant(self, window: Window) -> Size? {
  in_time = min(window.reach.end, window.due)
  for end in [min(in_time, window.undisturbed), in_time] {
    if @find_unnamed(@clause, Span { start: window.start, end }) is some(at) { return at }
  }

  // One that's overdue has to be brought forward. For a pause, a new one that's in time is better.
  latest = try @find_unnamed(@clause, window.reach)
  is_there_in_time = @clause.allows_start(@animal.home)
    or any at in 0..window.due { @is_own(at) and @clause.allows_start(@outings[at].end()) }
  if @entries[latest].is_fixed_pause() and is_there_in_time {
    @find_unnamed(@clause, Span { ..window.reach, end: in_time })
  } else {
    latest
  }
}

// Returns where the clause's new event goes. It's its animal's next after any that the statement
// has already named. Otherwise it's as late as it can be, given where it's said to start.
fn Search.room_for_new(self, window: Window) -> Size {
  proved require @is_consistent()

  claim if window.start == after_last_named(@entries, @index, @animal)
      and window.reach.end == @entries.size
      and window.due == @entries.size
      and goes_last(@entries, @index, placed(@statement.clauses, @index)) {
    result == @entries.size
  }

  clause = placed(@statement.clauses, @index)
  var gaps = @gaps_for(clause)

  // A limit that would leave no gap is ignored.
  if gaps.any(at => at <= window.reach.end) { gaps.retain(at => at <= window.reach.end) }
  if clause.start is not none and gaps.any(at => at <= window.due) {
    gaps.retain(at => at <= window.due)
  }

  follows_named = window.start > 0
  gap = if follows_named { gaps.first_where(at => at >= window.start) } else { gaps.last() }

  // If the animal is never where the clause says, `check_starts` refuses the statement.
  gap else @entries.size
}

// Returns the positions at which a new event would start where the clause says, and move no pause.
// Each is just before one of the animal's events, or at the end.
fn Search.gaps_for(self, clause: Clause) -> List<Size> {
  proved require @is_consistent()

  claim every at in result { at == @entries.size or (at < @entries.size and @is_own(at)) }
  claim if clause.allows_start(story.place_after(events_of(@entries), @animal)) {
    result.last() == @entries.size
  }

  var gaps = List<Size>()
  for at, entry in @entries {
    would_move_pause = clause.event.is_journey() and entry.is_fixed_pause()
    if @is_own(at) and clause.allows_start(@outings[at].start) and not would_move_pause {
      gaps.push(at)
    }
  }

  last_place = story.whereabouts(@entries.map(entry => entry.event), @animal)
  if clause.allows_start(last_place) { gaps.push(@entries.size) }
  gaps
}

// Returns a clause with any start that the later ones imply. In "paused then ran from den to oak",
// the pause is at the den.
fn placed(clauses: [Clause], index: Size) -> Clause {
  require index < clauses.size

  event = clauses[index].event
  distance = clauses[index..].find_where(
    clause => clause.event.animal == event.animal
      and (clause.event.is_journey() or clause.start is not none)
  ) else 0
  Clause { event, start: clauses[index + distance].start }
}
