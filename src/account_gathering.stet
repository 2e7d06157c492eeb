// Brings one animal's events together, as far as the prints and the told orders allow.
part of account

// Moves the other events of this one's animal toward it. It keeps its own position.
pub fn Account.gather(edit self, selected: Size) {
  require selected < @events.size

  moved_to = @gathered_positions(selected)
  var events = copy @events
  for at, event in @events { events[moved_to[at]] = event }
  @events = events
  @orders = renumbered(@orders, at => moved_to[at])
}

// Whether this animal's events are all in neighboring positions.
pub fn Account.is_together(self, animal: Animal) -> Bool {
  first = @events.find_where(event => event.animal == animal) else return true
  last = @events.find_last_where(event => event.animal == animal) else return true
  @events[first..last].all(event => event.animal == animal)
}

// Returns the position that gathering takes each event to.
fn Account.gathered_positions(self, selected: Size) -> List<Size> {
  ranks(anchors_of(@events, selected, @orders.keys() + showing_orders(@events)))
}

// Pairs each event with those that are on top in the cells that it treads on. While they and each
// animal's own events stay in order, no print changes.
fn showing_orders(events: [Event]) -> List<Order> {
  acted = story.trails(events)
  on_top = story.top_trails(acted)
  var orders = List<Order>()
  for at, trail in acted {
    for stamp in trail.stamps {
      orders.push(Order { earlier: at, later: on_top[stamp.cell] })
    }
  }

  orders
}

// Returns, for each event, the position of the one that it comes up against: the selected event, or
// else another animal's that it mustn't pass. An event that isn't gathered is its own anchor.
fn anchors_of(events: [Event], selected: Size, kept: [Order]) -> List<Size> {
  is_gathered = events.map(event => event.animal == events[selected].animal)
  var anchors: List<Size> =
    List.filled_by(events.size, at => if is_gathered[at] { selected } else { at })
  for order in kept {
    Order { earlier, later } = order
    if is_gathered[earlier] and not is_gathered[later] {
      anchors[earlier] = min(anchors[earlier], later)
    } else if is_gathered[later] and not is_gathered[earlier] {
      anchors[later] = max(anchors[later], earlier)
    }
  }

  // Where one stops short, the rest close up behind it.
  var stop = selected
  for at in reverse 0..selected {
    if is_gathered[at] {
      stop = min(stop, anchors[at])
      anchors[at] = stop
    }
  }

  stop = selected
  for at in selected..events.size {
    if is_gathered[at] {
      stop = max(stop, anchors[at])
      anchors[at] = stop
    }
  }

  anchors
}

// Returns the position that each item would have once they were sorted, with ties left in order.
fn ranks(items: [Size]) -> List<Size> {
  var ranked = List.filled(items.size, Size(0))
  for rank, at in List.filled_by(items.size, at => at).sorted_by(at => (items[at], at)) {
    ranked[at] = rank
  }

  ranked
}
