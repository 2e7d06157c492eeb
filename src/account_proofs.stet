// The terms and lemmas that prove what account.stet claims of a revision.
part of account

spec fn events_of(entries: [Entry]) -> [Event] { entries.map(entry => entry.event) }

// How many entries are this event, and have to end at this place.
spec fn owed(entries: [Entry], deed: Deed) -> Int {
  entries.count(entry => entry.event == deed.event and entry.place == deed.place)
}

spec fn times_entered(entries: [Entry], event: Event) -> Int {
  entries.count(entry => entry.event == event)
}

spec fn has_entry(entries: [Entry], index: Int) -> Bool {
  entries.any(entry => entry.clause is some(own) and own == index)
}

// How many of the clauses are this event, and have no entry yet.
spec fn unentered(entries: [Entry], clauses: [Clause], event: Event) -> Int {
  range_list(0, clauses.size)
    .count(index => clauses[index].event == event and not has_entry(entries, index))
}

proof fn stand_in_is_entered(entries: [Entry], clauses: [Clause], index: Int, event: Event) {
  require has_entry(entries, index)

  spec entered = if 0 <= index < clauses.size and clauses[index].event == event { 1 } else { 0 }
  claim unentered(entries, clauses, event) + entered
    <= clauses.count(clause => clause.event == event)

  if not clauses.is_empty() {
    stand_in_is_entered(entries, clauses[..clauses.size - 1], index, event)
  }
}

spec fn keeps_places(entries: [Entry]) -> Bool {
  every at, entry in entries {
    if entry.place is some(place) {
      is_told_at(events_of(entries), at, Deed { event: entry.event, place })
    }
  }
}

// Whether each entry that a clause names has that clause's event.
spec fn is_named_from(entries: [Entry], clauses: [Clause]) -> Bool {
  every entry in entries {
    if entry.clause is some(index) { index < clauses.size and clauses[index].event == entry.event }
  }
}

spec fn starts_as_said(entries: [Entry], clauses: [Clause]) -> Bool {
  every at, entry in entries {
    if entry.clause is some(index) {
      index < clauses.size and is_meant_at(events_of(entries), at, clauses[index])
    }
  }
}

spec fn named_before(entries: [Entry], index: Int) -> [Entry] {
  entries.filter(entry => entry.clause is some(own) and own < index)
}

// Whether the entries of the first `count` clauses are all there, in order.
spec fn has_in_order(entries: [Entry], count: Int) -> Bool {
  if count <= 0 { return true }
  last = entries.last() else return false
  earlier = entries[..entries.size - 1]
  has_in_order(earlier, count)
    or (last.clause is some(own) and own == count - 1 and has_in_order(earlier, count - 1))
}

proof fn only_named_entries_count(entries: [Entry], count: Int, index: Int) {
  require count <= index

  claim has_in_order(entries, count) == has_in_order(named_before(entries, index), count)

  if not entries.is_empty() {
    only_named_entries_count(entries[..entries.size - 1], count, index)
    only_named_entries_count(entries[..entries.size - 1], count - 1, index)
  }
}

// A clause is in order once no earlier clause's entry comes after its own.
proof fn one_more_is_in_order(before: [Entry], entries: [Entry], at: Int, index: Size) {
  require 0 <= at < entries.size and entries[at].clause == index
  require named_before(entries, index) == named_before(before, index)
  require named_before(entries[at..], index).is_empty()

  claim if has_in_order(before, index) { has_in_order(entries, index + 1) }

  only_named_entries_count(before, index, index)
  only_named_entries_count(entries[..at], index, index)
}

proof fn order_is_borne_out(entries: [Entry], clauses: [Clause], end: Int, count: Int) {
  require 0 <= end <= entries.size and 0 <= count <= clauses.size
  require starts_as_said(entries, clauses)

  claim if has_in_order(entries[..end], count) {
    bears_out(events_of(entries)[..end], clauses[..count])
  }

  if end > 0 and count > 0 {
    order_is_borne_out(entries, clauses, end - 1, count)
    order_is_borne_out(entries, clauses, end - 1, count - 1)
  }
}

// If the last event fits the last clause, nothing is gained by looking for an earlier one.
proof fn latest_match_will_do(events: [Event], start: Int, clauses: [Clause]) {
  claim if not events.is_empty() {
    bears_out_from(events, start, clauses)
      == if events.size > start
          and clauses.last() is some(clause)
          and is_meant_at(events, events.size - 1, clause) {
            bears_out_from(events[..events.size - 1], start, clauses[..clauses.size - 1])
          } else {
            bears_out_from(events[..events.size - 1], start, clauses)
          }
  }

  if not events.is_empty() and not clauses.is_empty() {
    fewer_clauses_are_borne_out(events[..events.size - 1], start, clauses)
  }
}

proof fn fewer_clauses_are_borne_out(events: [Event], start: Int, clauses: [Clause]) {
  require not clauses.is_empty()

  claim if bears_out_from(events, start, clauses) {
    bears_out_from(events, start, clauses[..clauses.size - 1])
  }

  if not events.is_empty() {
    fewer_clauses_are_borne_out(events[..events.size - 1], start, clauses)
  }
}

proof fn both_sides_are_borne_out(events: [Event], at: Int, clauses: [Clause], index: Int) {
  claim if bears_out_at(events, at, clauses, index) { bears_out(events, clauses) }

  if 0 <= at < events.size - 1 and not clauses.is_empty() {
    both_sides_are_borne_out(events[..events.size - 1], at, clauses, index)
    both_sides_are_borne_out(events[..events.size - 1], at, clauses[..clauses.size - 1], index)
  }
}

// Whether the entries are just these events, and then those of the first `count` clauses.
spec fn has_appended(entries: [Entry], events: [Event], clauses: [Clause], count: Int) -> Bool {
  0 <= count <= clauses.size
    and entries.size == events.size + count
    and every at, entry in entries {
      if at < events.size {
        entry == Entry {
          event: events[at],
          place: story.place_after(events[..at + 1], events[at].animal),
          origin: at,
        }
      } else {
        entry.clause is some(own)
          and own == at - events.size
          and entry.event == clauses[own].event
          and entry.place is none
          and entry.origin is none
      }
    }
}

// Whether a clause's event can start at the end, and has no named event to come right after.
spec fn goes_last(entries: [Entry], index: Int, clause: Clause) -> Bool {
  (clause.start is none
      or clause.start == story.place_after(events_of(entries), clause.event.animal))
    and every at, entry in entries {
      (entry.clause is some(own) and own < index) == (at >= entries.size - index)
    }
}

// If the clauses can happen next, a pause is where the later ones imply.
proof fn implied_start_is_true(events: [Event], clauses: [Clause], index: Size) {
  require index < clauses.size

  spec longer = events + clauses.map(clause => clause.event)
  spec animal = clauses[index].event.animal
  claim if can_follow(events, clauses) and placed(clauses, index).start is some(place) {
    place == story.place_after(longer[..events.size + index], animal)
  }

  distance = clauses[index..].find_where(
    clause => clause.event.animal == animal
      and (clause.event.is_journey() or clause.start is not none)
  ) else 0
  only_journeys_move(longer, animal, events.size + index, events.size + index + distance)
}

// Whether the animal's later clauses have no entries yet, and each starts where it was last left.
spec fn carries_on(entries: [Entry], clauses: [Clause], index: Size) -> Bool {
  animal = clauses.get(index)?.event.animal else return false
  entries.all(entry => not (entry.clause is some(own) and own > index))
    and every later in index + 1..clauses.size {
      if clauses[later].event.animal == animal and clauses[later].start is some(place) {
        place
          == (said_place(clauses[index..later], animal)
            else story.place_after(events_of(entries), animal))
      }
    }
}

spec fn said_place(clauses: [Clause], animal: Animal) -> Place? {
  last = clauses.last() else return none
  if last.event.animal == animal and last.end() is some(place) { return place }
  said_place(clauses[..clauses.size - 1], animal)
}

proof fn sequel_carries_on(entries: [Entry], events: [Event], clauses: [Clause], index: Size) {
  require index < clauses.size
    and can_follow(events, clauses)
    and has_appended(entries, events, clauses, index)

  claim carries_on(entries, clauses, index)

  longer = events + clauses.map(clause => clause.event)
  animal = clauses[index].event.animal
  prove every later in index + 1..clauses.size {
    story.place_after(longer[..events.size + later], animal)
      == (said_place(clauses[index..later], animal)
        else story.place_after(longer[..events.size + index], animal))
  }
}

proof fn only_journeys_move(events: [Event], animal: Animal, start: Int, end: Int) {
  require 0 <= start <= end <= events.size

  claim if every at in start..end { not events[at].is_journey_of(animal) } {
    story.place_after(events[..end], animal) == story.place_after(events[..start], animal)
  }

  if start < end { only_journeys_move(events, animal, start, end - 1) }
}

spec fn idle_in(events: [Event]) -> [Event] {
  last = events.last() else return []
  earlier = idle_in(events[..events.size - 1])
  if goes_nowhere(events, events.size - 1) { earlier + [last] } else { earlier }
}

proof fn no_new_idle_journeys(before: [Event], after: [Event]) {
  require before.is_prefix_of(after)
  require every at in before.size..after.size { not goes_nowhere(after, at) }

  claim idle_in(after) == idle_in(before)

  if after.size > before.size { no_new_idle_journeys(before, after[..after.size - 1]) }
}
