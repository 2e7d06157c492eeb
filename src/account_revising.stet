// Works a statement into a copy of the account's events, and checks the result before keeping it.
part of account

// An event of an account that's being revised. `clause` is the position in the statement of the
// clause that names it, if one does. `place` is where it left its animal before the revision, and
// still has to. `origin` is its position before the revision. An event that's new has neither.
type Entry { event: Event, clause: Size? = none, place: Place? = none, origin: Size? = none }

fn entries_of(events: [Event]) -> List<Entry> {
  claim result.size == events.size
  claim every at, entry in result {
    entry == Entry {
      event: events[at],
      place: story.place_after(events[..at + 1], events[at].animal),
      origin: at,
    }
  }

  acted = story.trails(events)
  List.filled_by(events.size, at => Entry { event: events[at], place: acted[at].end(), origin: at })
}

fn Entry.is_named_before(self, clause: Size) -> Bool { @clause is some(own) and own < clause }

// Clauses name their entries in order, except that a reworded entry is named from the outset. So
// while this clause is being entered, only that entry can belong to a later one.
fn Entry.is_reworded_after(self, clause: Size) -> Bool { @clause is some(own) and own > clause }

fn Entry.is_fixed_pause(self) -> Bool { not @event.is_journey() and @place is not none }

fn Entry.is_free_pause(self) -> Bool { not @event.is_journey() and @place is none }

fn trails_of(entries: [Entry]) -> List<Trail> { story.trails(entries.map(entry => entry.event)) }

fn position_of(entries: [Entry], clause: Size) -> Size {
  entries.find_where(entry => entry.clause == clause) else panic("each clause has an entry")
}

fn last_named(entries: [Entry], index: Size, animal: Animal) -> Size? {
  entries.find_last_where(entry => entry.event.animal == animal and entry.is_named_before(index))
}

fn after_last_named(entries: [Entry], index: Size, animal: Animal) -> Size {
  if last_named(entries, index, animal) is some(at) { at + 1 } else { 0 }
}

// Works a statement into these entries, and makes them the account unless it's refused. Returns the
// position of the statement's last event.
fn Account.revise(edit self, take entries: List<Entry>, statement: Statement) -> Size {
  proved require is_named_from(entries, statement.clauses)

  claim if succeeds { bears_out(@events, statement.clauses) }
  claim if fails { identical(self, old self) }

  claim if succeeds {
    every deed: Deed { times_told(@events, deed) >= owed(old entries, deed) }
  }

  claim if succeeds {
    every event: Event {
      times_in(@events, event) >= times_entered(old entries, event)
        and times_in(@events, event)
          <= times_entered(old entries, event) + unentered(old entries, statement.clauses, event)
    }
  }

  spec longer = old @events + statement.clauses.map(clause => clause.event)
  spec is_sequel = not statement.is_ordering
    and can_follow(old @events, statement.clauses)
    and has_appended(old entries, old @events, statement.clauses, 0)
  claim if is_sequel { succeeds and @events == longer }

  @enter_clauses(edit entries, statement)
  @refit(edit entries, statement)
  @check_fit(entries, statement.clauses)
  proof order_is_borne_out(entries, statement.clauses, entries.size, statement.clauses.size)
  @adopt(entries, statement.clauses)
  position_of(entries, statement.clauses.size - 1)
}

// Gives each clause an entry in turn, and puts it after those of the clauses before it.
fn Account.enter_clauses(self, edit entries: List<Entry>, statement: Statement) {
  proved require is_named_from(entries, statement.clauses)

  claim is_named_from(entries, statement.clauses) and has_in_order(entries, statement.clauses.size)
  claim every deed: Deed { owed(entries, deed) == owed(old entries, deed) }
  claim every event: Event {
    0
      <= times_entered(entries, event) - times_entered(old entries, event)
      <= unentered(old entries, statement.clauses, event)
  }

  spec is_sequel = not statement.is_ordering
    and can_follow(@events, statement.clauses)
    and has_appended(old entries, @events, statement.clauses, 0)
  claim if is_sequel {
    has_appended(entries, @events, statement.clauses, statement.clauses.size)
  }

  spec longer = @events + statement.clauses.map(clause => clause.event)
  for index in 0..statement.clauses.size {
    invariant if is_sequel { has_appended(entries, @events, statement.clauses, index) }
    invariant is_named_from(entries, statement.clauses) and has_in_order(entries, index)
    invariant every deed: Deed { owed(entries, deed) == owed(old entries, deed) }
    invariant every clause: Size {
      if has_entry(old entries, clause) { has_entry(entries, clause) }
    }

    invariant every event: Event {
      0
        <= times_entered(entries, event) - times_entered(old entries, event)
        <= unentered(old entries, statement.clauses[..index], event)
    }

    proof implied_start_is_true(@events, statement.clauses, index)
    prove if is_sequel { events_of(entries) == longer[..@events.size + index] }
    prove if is_sequel { goes_last(entries, index, placed(statement.clauses, index)) }
    prove if is_sequel { carries_on(entries, statement.clauses, index) } by {
      sequel_carries_on(entries, @events, statement.clauses, index)
    }

    if not entries.any(entry => entry.clause == index) {
      enter_clause(edit entries, statement, index)
    }

    follow_earlier_clauses(edit entries, @orders, index)
  }
}

fn Account.adopt(edit self, entries: [Entry], clauses: [Clause]) {
  @events = entries.map(entry => entry.event)
  @orders = orders_among(entries, @orders)
  @orders.add(List.filled_by(clauses.size, index => position_of(entries, index)))
}

// The stages before this only guess. It fails if their result breaks a rule.
fn Account.check_fit(self, entries: [Entry], clauses: [Clause]) {
  check_starts(entries, clauses)
  check_pauses(entries)
  check_journeys(@events, entries.map(entry => entry.event))
}

fn check_starts(entries: [Entry], clauses: [Clause]) {
  claim if is_named_from(entries, clauses) { succeeds == starts_as_said(entries, clauses) }

  for at, trail in trails_of(entries) {
    index = entries[at].clause else continue
    if clauses[index].start is some(said) and said != trail.start {
      fail Misfit.elsewhere(trail.event.animal, trail.start, said)
    }
  }
}

fn check_pauses(entries: [Entry]) {
  claim succeeds == keeps_places(entries)

  for at, trail in trails_of(entries) {
    if entries[at].place is some(place) and place != trail.end() {
      fail Misfit.moves_pause(trail.event.animal, place)
    }
  }
}

// Refuses a new journey that ends where it starts. Removing an event can leave an old one like
// that, which mustn't block the statements that would mend it.
fn check_journeys(before: [Event], after: [Event]) {
  claim if before.is_prefix_of(after)
      and every at in before.size..after.size { not goes_nowhere(after, at) } {
    succeeds
  }

  (had, has) = (idle_journeys(before), idle_journeys(after))
  prove if before.is_prefix_of(after)
      and every at in before.size..after.size { not goes_nowhere(after, at) } {
    had == has
  } by {
    no_new_idle_journeys(before, after)
  }

  for event in has {
    is_new = has.count(other => other == event) > had.count(other => other == event)
    if is_new and event.action is :went(_, to) { fail Misfit.already_there(event.animal, to) }
  }
}

// Returns the journeys that end where they start.
fn idle_journeys(events: [Event]) -> List<Event> {
  claim result == idle_in(events)

  var idle = List<Event>()
  for trail in story.trails(events) {
    if trail.event.action is :went(_, to) and to == trail.start { idle.push(trail.event) }
  }

  idle
}
