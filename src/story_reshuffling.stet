// The proof that gathering rests on: the animals can take their turns in another order without
// changing a print, so long as each cell's top event stays on top.
part of story

// The position of the last event that treads on a cell, or -1 if none does.
pub spec fn top_event(events: [Event], cell: Cell) -> Int {
  claim -1 <= result < events.size
  claim result == -1 or marks(events, result, cell)
  claim every at in result + 1..events.size { not marks(events, at, cell) }
  claim visible(events, cell) == print_left_by(events, result, cell)

  if events.is_empty() or marks(events, events.size - 1, cell) { return events.size - 1 }
  top_event(events[..events.size - 1], cell)
}

// The position of an animal's last journey before `end`, or -1 if there's none.
spec fn last_journey(events: [Event], end: Int, animal: Animal) -> Int {
  require 0 <= end <= events.size

  claim -1 <= result < end
  claim result == -1 or events[result].is_journey_of(animal)
  claim every at in result + 1..end { not events[at].is_journey_of(animal) }
  claim place_after(events[..end], animal)
    == if result >= 0 and events[result].action is :went(_, to) { to } else { animal.home }

  if end == 0 or events[end - 1].is_journey_of(animal) { return end - 1 }
  last_journey(events, end - 1, animal)
}

// Whether these are the same events, each at the position that it's `moved_to`, with each animal's
// own still in order.
pub spec fn is_reshuffled(before: [Event], after: [Event], moved_to: [Size]) -> Bool {
  after.size == before.size
    and moved_to.size == before.size
    and (every at, to in moved_to { to < after.size and after[to] == before[at] })
    and (every to in 0..after.size {
      any at in 0..before.size { moved_to[at] == to }
    })
    and every later in 0..before.size {
      every earlier in 0..later {
        if before[earlier].animal == before[later].animal { moved_to[earlier] < moved_to[later] }
      }
    }
}

// Reshuffling changes no trail.
pub proof fn starts_at_same_place(before: [Event], after: [Event], moved_to: [Size], at: Int) {
  require is_reshuffled(before, after, moved_to) and 0 <= at < before.size

  spec animal = before[at].animal
  claim place_after(after[..moved_to[at]], animal) == place_after(before[..at], animal)

  // The last journey before it is the same one, since the animal's events kept their order.
  (was, now) = (last_journey(before, at, animal), last_journey(after, moved_to[at], animal))
  prove every other, to in moved_to {
    if to == now {
      before[other].is_journey_of(animal) and other < at and other <= was
    }
  }
}

// Nor does it change a cell's print, if the event that's on top there stays after the others that
// tread on it.
pub proof fn shows_same_print(before: [Event], after: [Event], moved_to: [Size], cell: Cell) {
  require is_reshuffled(before, after, moved_to)

  spec top = top_event(before, cell)

  require every at in 0..top {
    if marks(before, at, cell) { moved_to[at] < moved_to[top] }
  }

  claim visible(after, cell) == visible(before, cell)

  prove every at in 0..before.size {
    print_left_by(after, moved_to[at], cell) == print_left_by(before, at, cell)
      and marks(after, moved_to[at], cell) == marks(before, at, cell)
  } by {
    starts_at_same_place(before, after, moved_to, at)
  }

  prove top_event(after, cell) == if top >= 0 { moved_to[top] } else { -1 }
}
