// Brings one animal's events together, as far as the prints and the told orders allow.
part of account

// Moves the other events of this one's animal toward it. It keeps its own position.
pub fn Account.gather(edit self, selected: Size) {
  require selected < @events.size

  claim every cell: Cell {
    story.visible(@events, cell) == story.visible(old @events, cell)
  }

  // No event is lost, each animal's keep their order, and so do all the other animals' together.
  spec before = old @events
  spec goal = (old self).gathered_positions(selected)
  claim story.is_reshuffled(before, @events, goal) and goal[selected] == selected
  claim keeps_sides(before, selected, goal)
  claim story.place_after(@events[..selected], before[selected].animal)
    == story.place_after(before[..selected], before[selected].animal)

  // Every told order is still there, between the same two events.
  claim every order: Order {
    if (old @orders).has_link(order) and order.earlier < order.later {
      goal[order.earlier] < goal[order.later]
        and @orders.has_link(Order { earlier: goal[order.earlier], later: goal[order.later] })
    }
  }

  moved_to = @gathered_positions(selected)
  var events = copy @events
  for at, event in @events { events[moved_to[at]] = event }

  prove every cell: Cell { story.visible(events, cell) == story.visible(@events, cell) } by {
    story.shows_same_print(@events, events, moved_to, cell)
  }

  proof story.starts_at_same_place(@events, events, moved_to, selected)
  @events = events
  @orders = @orders.renumbered(at => moved_to[at])
}

// Whether this animal's events are all in neighboring positions.
pub fn Account.is_together(self, animal: Animal) -> Bool {
  first = @events.find_where(event => event.animal == animal) else return true
  last = @events.find_last_where(event => event.animal == animal) else return true
  @events[first..last].all(event => event.animal == animal)
}

// Returns the position that gathering takes each event to.
fn Account.gathered_positions(self, selected: Size) -> List<Size> {
  require selected < @events.size

  claim is_ranking(result)
    and keeps_sides(@events, selected, result)
    and result[selected] == selected
  claim every order: Order {
    if @orders.has_link(order) and order.earlier < order.later {
      order.later < result.size and result[order.earlier] < result[order.later]
    }
  }

  claim every cell: Cell {
    every at in 0..story.top_event(@events, cell) {
      if story.marks(@events, at, cell) { result[at] < result[story.top_event(@events, cell)] }
    }
  }

  kept = @orders.links() + showing_orders(@events)
  var anchors = anchors_of(@events, selected, kept)
  close_up(edit anchors, @events, selected)
  moved_to = ranks(anchors)
  prove every order in kept {
    if order.earlier < order.later {
      order.later < moved_to.size and moved_to[order.earlier] < moved_to[order.later]
    }
  }

  proof stays_put(moved_to, selected)
  moved_to
}

// Pairs each event with those that are on top in the cells that it treads on. While they and each
// animal's own events stay in order, no print changes.
fn showing_orders(events: [Event]) -> List<Order> {
  claim every cell: Cell {
    every at in 0..events.size {
      if story.marks(events, at, cell) {
        any order in result {
          order.earlier == at and order.later == story.top_event(events, cell)
        }
      }
    }
  }

  acted = story.trails(events)
  on_top = story.top_trails(acted)
  var orders = List<Order>()
  prove every cell: Cell {
    if on_top.get(cell) is some(top) { top == story.top_event(events, cell) }
  }

  for at, trail in acted {
    invariant every cell: Cell {
      every done in 0..at {
        if story.marks(events, done, cell) {
          any order in orders {
            order.earlier == done and order.later == story.top_event(events, cell)
          }
        }
      }
    }

    orders.extend(trail.cells().map(cell => Order { earlier: at, later: on_top[cell] }))
  }

  orders
}

// Returns, for each event, the position of the one that it comes up against: the selected event, or
// else another animal's that it mustn't pass. An event that isn't gathered is its own anchor.
fn anchors_of(events: [Event], selected: Size, kept: [Order]) -> List<Size> {
  require selected < events.size and kept.all(order => order.earlier <= order.later)

  claim are_anchors(events, selected, kept, result)

  is_gathered = events.map(event => event.animal == events[selected].animal)
  var anchors: List<Size> =
    List.filled_by(events.size, at => if is_gathered[at] { selected } else { at })
  for order in kept {
    Order { earlier, later } = order
    if is_gathered[earlier] and not is_gathered[later] {
      anchors[earlier] = min(anchors[earlier], later)
    } else if is_gathered[later] and not is_gathered[earlier] {
      anchors[later] = max(anchors[later], earlier)
    }
  }

  anchors
}

// Where a gathered event stops short, those that are farther off close up behind it.
fn close_up(edit anchors: List<Size>, events: [Event], selected: Size) {
  proved require are_anchors(events, selected, [], anchors)

  claim are_anchors(events, selected, [], anchors)
  claim every at, anchor in anchors { is_between(at, anchor, (old anchors)[at]) }
  claim every later in 0..events.size {
    every earlier in 0..later {
      if is_on_same_side(events, selected, earlier, later) { anchors[earlier] <= anchors[later] }
    }
  }

  animal = events[selected].animal
  var stop = selected
  for at in reverse 0..selected {
    invariant are_anchors(events, selected, [], anchors) and at <= stop <= selected
    invariant every later in at..selected {
      if events[later].animal == animal {
        stop <= anchors[later] and every earlier in at..later {
          if events[earlier].animal == animal { anchors[earlier] <= anchors[later] }
        }
      }
    }

    if events[at].animal == animal {
      stop = min(stop, anchors[at])
      anchors[at] = stop
    }
  }

  stop = selected
  for at in selected..events.size {
    invariant are_anchors(events, selected, [], anchors) and selected <= stop <= at
    invariant every later in selected..at {
      if events[later].animal == animal {
        anchors[later] <= stop and every earlier in selected..later {
          if events[earlier].animal == animal { anchors[earlier] <= anchors[later] }
        }
      }
    }

    if events[at].animal == animal {
      stop = max(stop, anchors[at])
      anchors[at] = stop
    }
  }
}

// Returns the position that each item would have once they were sorted, with ties left in order.
fn ranks(items: [Size]) -> List<Size> {
  claim result.size == items.size and is_ranking(result)
  claim every later in 0..items.size {
    every earlier in 0..later {
      (result[earlier] < result[later]) == (items[earlier] <= items[later])
    }
  }

  var ranked = List.filled(items.size, Size(0))
  for rank, at in List.filled_by(items.size, at => at).sorted_by(at => (items[at], at)) {
    ranked[at] = rank
  }

  ranked
}

spec fn is_between(one: Int, middle: Int, other: Int) -> Bool {
  min(one, other) <= middle <= max(one, other)
}

// Whether both of these events are gathered, or neither is.
spec fn is_on_same_side(events: [Event], selected: Int, one: Int, other: Int) -> Bool {
  animal = events.get(selected)?.animal
  (events.get(one)?.animal == animal) == (events.get(other)?.animal == animal)
}

// Whether just the gathered events have anchors elsewhere, on their way to the selected one, and
// none takes its event past another animal's against one of these orders.
spec fn are_anchors(events: [Event], selected: Int, kept: [Order], anchors: [Size]) -> Bool {
  0 <= selected < events.size
    and anchors.size == events.size
    and (every at, anchor in anchors {
      if events[at].animal == events[selected].animal {
        is_between(at, anchor, selected)
      } else {
        anchor == at
      }
    })
    and every order in kept {
      order.earlier <= order.later < anchors.size
        and (is_on_same_side(events, selected, order.earlier, order.later)
          or anchors[order.earlier] <= anchors[order.later])
    }
}

// Whether the gathered events keep their order, and the others keep theirs.
spec fn keeps_sides(events: [Event], selected: Int, moved_to: [Size]) -> Bool {
  0 <= selected < events.size and moved_to.size == events.size and every later in 0..events.size {
    every earlier in 0..later {
      if is_on_same_side(events, selected, earlier, later) { moved_to[earlier] < moved_to[later] }
    }
  }
}

// Whether each of these positions is below their count, and each such position is there once.
spec fn is_ranking(positions: [Size]) -> Bool {
  (every at, to in positions {
    to < positions.size and every other in 0..at { positions[other] != to }
  })
    and every to in 0..positions.size {
      any at in 0..positions.size { positions[at] == to }
    }
}

// An item that none passes keeps its position.
proof fn stays_put(moved_to: [Size], fixed: Int) {
  require is_ranking(moved_to) and 0 <= fixed < moved_to.size
  require every at, to in moved_to { (to < moved_to[fixed]) == (at < fixed) }

  claim moved_to[fixed] == fixed

  pigeonhole_in_range(moved_to[..fixed], to => to, 0, moved_to[fixed])
  pigeonhole_in_range(moved_to[fixed..], to => to, moved_to[fixed], moved_to.size)
}
