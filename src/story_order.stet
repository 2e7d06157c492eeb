// The proof that the order of two animals matters only when the evidence settles it.
part of story

// Whether the event at this position leaves a print in the cell, even if it's covered afterward.
pub spec fn marks(events: [Event], at: Int, cell: Cell) -> Bool {
  0 <= at < events.size
    and print_left(events[at], place_after(events[..at], events[at].animal), cell) is not none
}

// Swapping two animals' consecutive events changes just the cells that both of them tread on, and
// that nobody treads on later.
pub proof fn swap_shows_only_where_settled(
  earlier: [Event],
  one: Event,
  other: Event,
  later: [Event],
  cell: Cell,
) {
  require one.animal != other.animal

  spec events = earlier + [one, other] + later
  spec swapped = earlier + [other, one] + later
  claim (visible(events, cell) != visible(swapped, cell))
    == (marks(events, earlier.size, cell)
      and marks(events, earlier.size + 1, cell)
      and every at in earlier.size + 2..events.size { not marks(events, at, cell) })

  // Everyone ends up in the same place, so whatever happens next leaves the same prints.
  claim every animal: Animal { place_after(events, animal) == place_after(swapped, animal) }

  if later.is_empty() {
    // Stamp the pair in one order.
    one_more(earlier, one, cell)
    one_more(earlier + [one], other, cell)  // Here `other` lies on `one`.

    // Then stamp it in the other.
    one_more(earlier, other, cell)
    one_more(earlier + [other], one, cell)  // It starts where it did, as `other` didn't move it.
  } else {
    (rest, last) = (later[..later.size - 1], later[later.size - 1])
    swap_shows_only_where_settled(earlier, one, other, rest, cell)

    // The last event lies on top of both orders alike.
    one_more(earlier + [one, other] + rest, last, cell)
    one_more(earlier + [other, one] + rest, last, cell)
    prove swapped == earlier + [other, one] + rest + [last]
  }
}

// What one more event does to a story.
proof fn one_more(events: [Event], next: Event, cell: Cell) {
  spec longer = events + [next]
  spec print = print_left(next, place_after(events, next.animal), cell)
  claim visible(longer, cell) == (print else visible(events, cell))
  claim marks(longer, events.size, cell) == (print is not none)
  claim every at in 0..events.size { marks(longer, at, cell) == marks(events, at, cell) }
  claim every animal: Animal {
    place_after(longer, animal)
      == if next.animal == animal and next.action is :went(_, to) {
        to
      } else {
        place_after(events, animal)
      }
  }
}

// The position of the last event that treads on a cell, or -1 if none does.
pub spec fn top_event(events: [Event], cell: Cell) -> Int {
  claim -1 <= result < events.size
  claim result == -1 or marks(events, result, cell)
  claim every at in result + 1..events.size { not marks(events, at, cell) }
  claim visible(events, cell) == print_left_by(events, result, cell)

  if events.is_empty() or marks(events, events.size - 1, cell) { return events.size - 1 }
  top_event(events[..events.size - 1], cell)
}

// The position of an animal's last journey before `end`, or -1 if there's none.
spec fn last_journey(events: [Event], end: Int, animal: Animal) -> Int {
  require 0 <= end <= events.size

  claim -1 <= result < end
  claim result == -1 or events[result].is_journey_of(animal)
  claim every at in result + 1..end { not events[at].is_journey_of(animal) }
  claim place_after(events[..end], animal)
    == if result >= 0 and events[result].action is :went(_, to) { to } else { animal.home }

  if end == 0 or events[end - 1].is_journey_of(animal) { return end - 1 }
  last_journey(events, end - 1, animal)
}

// Whether these are the same events, each at the position that it's `moved_to`, with each animal's
// own still in order.
pub spec fn is_reshuffled(before: [Event], after: [Event], moved_to: [Size]) -> Bool {
  after.size == before.size
    and moved_to.size == before.size
    and (every at, to in moved_to { to < after.size and after[to] == before[at] })
    and (every to in 0..after.size {
      any at in 0..before.size { moved_to[at] == to }
    })
    and every later in 0..before.size {
      every earlier in 0..later {
        if before[earlier].animal == before[later].animal { moved_to[earlier] < moved_to[later] }
      }
    }
}

// Reshuffling changes no trail.
pub proof fn starts_at_same_place(before: [Event], after: [Event], moved_to: [Size], at: Int) {
  require is_reshuffled(before, after, moved_to) and 0 <= at < before.size

  spec animal = before[at].animal
  claim place_after(after[..moved_to[at]], animal) == place_after(before[..at], animal)

  // The last journey before it is the same one, since the animal's events kept their order.
  (was, now) = (last_journey(before, at, animal), last_journey(after, moved_to[at], animal))
  prove every other, to in moved_to {
    if to == now {
      before[other].is_journey_of(animal) and other < at and other <= was
    }
  }
}

// Nor does it change a cell's print, if the event that's on top there stays after the others that
// tread on it.
pub proof fn shows_same_print(before: [Event], after: [Event], moved_to: [Size], cell: Cell) {
  require is_reshuffled(before, after, moved_to)

  spec top = top_event(before, cell)

  require every at in 0..top {
    if marks(before, at, cell) { moved_to[at] < moved_to[top] }
  }

  claim visible(after, cell) == visible(before, cell)

  prove every at in 0..before.size {
    print_left_by(after, moved_to[at], cell) == print_left_by(before, at, cell)
      and marks(after, moved_to[at], cell) == marks(before, at, cell)
  } by {
    starts_at_same_place(before, after, moved_to, at)
  }

  prove top_event(after, cell) == if top >= 0 { moved_to[top] } else { -1 }
}
