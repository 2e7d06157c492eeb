// The proof that the order of two animals matters only when the evidence settles it.
part of story

// Whether the event at this position leaves a print in the cell, even if it's covered afterward.
pub spec fn marks(events: [Event], at: Int, cell: Cell) -> Bool {
  0 <= at < events.size
    and print_left(events[at], place_after(events[..at], events[at].animal), cell) is not none
}

// Swapping two animals' consecutive events changes just the cells that both of them tread on, and
// that nobody treads on later.
pub proof fn swap_shows_only_where_settled(
  earlier: [Event],
  one: Event,
  other: Event,
  later: [Event],
  cell: Cell,
) {
  require one.animal != other.animal

  spec events = earlier + [one, other] + later
  spec swapped = earlier + [other, one] + later
  claim (visible(events, cell) != visible(swapped, cell))
    == (marks(events, earlier.size, cell)
      and marks(events, earlier.size + 1, cell)
      and every at in earlier.size + 2..events.size { not marks(events, at, cell) })

  // Everyone ends up in the same place, so whatever happens next leaves the same prints.
  claim every animal: Animal { place_after(events, animal) == place_after(swapped, animal) }

  if later.is_empty() {
    // Stamp the pair in one order.
    one_more(earlier, one, cell)
    one_more(earlier + [one], other, cell)  // Here `other` lies on `one`.

    // Then stamp it in the other.
    one_more(earlier, other, cell)
    one_more(earlier + [other], one, cell)  // It starts where it did, as `other` didn't move it.
  } else {
    (rest, last) = (later[..later.size - 1], later[later.size - 1])
    swap_shows_only_where_settled(earlier, one, other, rest, cell)

    // The last event lies on top of both orders alike.
    one_more(earlier + [one, other] + rest, last, cell)
    one_more(earlier + [other, one] + rest, last, cell)
    prove swapped == earlier + [other, one] + rest + [last]
  }
}

// What one more event does to a story.
proof fn one_more(events: [Event], next: Event, cell: Cell) {
  spec longer = events + [next]
  spec print = print_left(next, place_after(events, next.animal), cell)
  claim visible(longer, cell) == (print else visible(events, cell))
  claim marks(longer, events.size, cell) == (print is not none)
  claim every at in 0..events.size { marks(longer, at, cell) == marks(events, at, cell) }
  claim every animal: Animal {
    place_after(longer, animal)
      == if next.animal == animal and next.action is :went(_, to) {
        to
      } else {
        place_after(events, animal)
      }
  }
}
