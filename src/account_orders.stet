// The orders that the player has told, which later statements keep unless they contradict them.
part of account

// The event at one position was told to come before the event at another.
data Order { earlier: Size, later: Size }

// Remembers that the events at these positions were told in this order.
fn Account.remember(edit self, positions: [Size]) {
  for at in 1..positions.size {
    @orders.add(Order { earlier: positions[at - 1], later: positions[at] })
  }
}

// Returns the orders that still hold once the events have moved, by their new positions.
fn renumbered(orders: Set<Order>, moved_to: fn(Size) -> Size?) -> Set<Order> {
  var kept = Set<Order>()
  for order in orders {
    earlier = moved_to(order.earlier) else continue
    later = moved_to(order.later) else continue
    if earlier < later { kept.add(Order { earlier, later }) }
  }

  kept
}

fn orders_among(entries: [Entry], orders: Set<Order>) -> Set<Order> {
  var positions = Map<Size, Size>()
  for at, entry in entries {
    if entry.origin is some(origin) { positions[origin] = at }
  }

  renumbered(orders, origin => positions.get(origin))
}

// What came before the removed event still comes before what came after it.
fn orders_without(orders: Set<Order>, removed: Size) -> Set<Order> {
  var joined = copy orders
  for into in orders.filter(order => order.later == removed) {
    for out in orders.filter(order => order.earlier == removed) {
      joined.add(Order { earlier: into.earlier, later: out.later })
    }
  }

  renumbered(joined, at => if at < removed { at } else if at > removed { at - 1 } else { none })
}

// How the events of a stretch are bound, when its first has to wait for those of earlier clauses.
// An event both must pass and must wait only if the statement contradicts what was told.
type Ties {
  // Has an edge to each event from those that have to come before it.
  graph: Graph,
  must_pass: List<Bool>,
  must_wait: List<Bool>,
  // These pass even if there's a contradiction, and no other event of the waiting animal's does.
  passers: List<Bool>,
}

fn Ties.new(stretch: [Entry], orders: Set<Order>, index: Size) -> Ties {
  waiter = stretch[0].event.animal
  stays = stays_of(stretch, waiter)
  edges = (orders.keys() + stays + others_own_orders(stretch, waiter)).map(
    order => (Int(order.earlier), Int(order.later))
  )
  graph = Graph.from_edges(stretch.size, edges) else panic("each order is within the stretch")

  // If the animal has to pass itself, so do the journeys that were told to lead up to that, unless
  // they were told to follow the first event. Each takes along the pauses at its end.
  leads = graph.ancestors(
    stretch.map(entry => entry.event.animal == waiter and entry.is_named_before(index))
  )
  follows = graph.reached([0])
  var passers = stretch.map(entry => entry.is_named_before(index))
  for at, entry in stretch {
    if entry.event.is_journey_of(waiter) and leads[at] and not follows[at] { passers[at] = true }
  }

  for stay in stays { passers[stay.later] = passers[stay.earlier] }

  waiters =
    List.filled_by(stretch.size, at => stretch[at].event.animal == waiter and not passers[at])
  Ties {
    must_pass: graph.ancestors(passers),
    must_wait: graph.descendants(waiters),
    graph,
    passers,
  }
}

// Pairs each of this animal's journeys with the pauses at its end, except any that a clause names.
fn stays_of(stretch: [Entry], animal: Animal) -> List<Order> {
  var stays = List<Order>(), arrival: Size? = none
  for at, entry in stretch {
    if entry.event.is_journey_of(animal) {
      arrival = at
    } else if entry.event.animal == animal and entry.clause is none and arrival is some(earlier) {
      stays.push(Order { earlier, later: at })
    }
  }

  stays
}

// Pairs each event with its animal's next, for every animal but this one.
fn others_own_orders(stretch: [Entry], waiter: Animal) -> List<Order> {
  var orders = List<Order>(), latest = Map<Animal, Size>()
  for at, entry in stretch {
    if entry.event.animal == waiter { continue }
    if latest.get(entry.event.animal) is some(earlier) { orders.push(Order { earlier, later: at }) }
    latest[entry.event.animal] = at
  }

  orders
}
