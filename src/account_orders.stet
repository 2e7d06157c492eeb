// Puts a statement's events in order, and keeps the orders that were told before it, unless it
// contradicts them.
part of account

fn positions_by_origin(entries: [Entry]) -> Map<Size, Size> {
  claim every origin, at in result { at < entries.size and entries[at].origin == origin }

  var positions = Map<Size, Size>()
  for at, entry in entries {
    if entry.origin is some(origin) { positions[origin] = at }
  }

  positions
}

fn orders_among(entries: [Entry], orders: Orders) -> Orders {
  positions = positions_by_origin(entries)
  orders.renumbered(origin => positions.get(origin))
}

// The earlier clauses are already in order among themselves, and stay so.
fn follow_earlier_clauses(edit entries: List<Entry>, orders: Orders, index: Size) {
  claim is_permutation(entries, old entries)
  spec is_last = every at, entry in old entries {
    entry.clause != index or at == old entries.size - 1
  }

  claim if is_last { entries == old entries }
  claim if has_in_order(old entries, index) { has_in_order(entries, index + 1) }

  // Acting the account out is the slow part, so it isn't repeated for each event that moves.
  claim story.trails.calls.size <= 1

  start = position_of(entries, index)
  if entries[start..].any(entry => entry.is_named_before(index)) {
    ties = Ties(entries[start..], orders_among(entries[start..], orders), index)
    entries =
      entries[..start] + give_way(entries[start..], trails_of(entries)[start..], ties, index)
  }

  spec at = entries.find_last_where(entry => entry.clause == index) else 0
  proof one_more_is_in_order(old entries, entries, at, index)
}

spec fn done_by(entries: [Entry], animal: Animal) -> [Entry] {
  entries.filter(entry => entry.event.animal == animal)
}

// Holds the first event back until those of the clauses before `index` have gone by. Where the ties
// leave a choice, whatever shows on top of a trail that's held back waits too, so that overlaps
// which the player has already settled stay as they are.
fn give_way(stretch: [Entry], acted: [Trail], ties: Ties, index: Size) -> List<Entry> {
  require not stretch.is_empty() and stretch[0].clause == index

  claim is_permutation(result, stretch)
  claim named_before(result, index) == named_before(stretch, index)
  claim any at, entry in result {
    entry.clause == index and named_before(result[at..], index).is_empty()
  }

  // An animal still does the same things in the same order, unless it has to pass itself.
  claim every animal: Animal {
    if animal != stretch[0].event.animal or last_named(stretch, index, animal) is none {
      done_by(result, animal) == done_by(stretch, animal)
    }
  }

  showing = cells_showing(stretch, acted)
  var ahead = List<Entry>(), queue = Queue(stretch, ties, index)
  spec waiter = queue.waiter
  spec passing_ends = queue.passing_ends
  for at, entry in stretch {
    invariant is_permutation(ahead + queue.held, stretch[..at])
    invariant named_before(ahead, index) == named_before(stretch[..at], index)
    invariant named_before(queue.held, index).is_empty()
    invariant if at > 0 { queue.held.first() == stretch[0] } else { queue.held.is_empty() }
    invariant every other in queue.held {
      other.event.animal == waiter or passing_ends[Int(other.event.animal)] <= at
    }

    invariant passing_ends[Int(waiter)] > 0 or done_by(ahead, waiter).is_empty()
    invariant every animal: Animal {
      if animal != waiter or passing_ends[Int(waiter)] == 0 {
        done_by(ahead, animal) + done_by(queue.held, animal) == done_by(stretch[..at], animal)
      }
    }

    spec mover = entry.event.animal
    passes = queue.lets_pass(at, entry, showing[at])
    prove if passes and (mover != waiter or passing_ends[Int(waiter)] == 0) {
      done_by(queue.held, mover).is_empty()
    }

    prove every animal: Animal {
      done_by(stretch[..at + 1], animal)
        == done_by(stretch[..at], animal) + done_by([entry], animal)
    }

    if passes { ahead.push(entry) } else { queue.hold(entry, acted[at]) }
    queue.tie_back_followers(at, is_held: not passes)
  }

  prove (ahead + queue.held)[ahead.size..] == queue.held
    and (ahead + queue.held)[ahead.size].clause == index
  ahead + queue.held
}

// The events of a stretch that have been held back so far. The first is the waiter's.
type Queue {
  waiter: Animal,
  // The clause that names the first event.
  index: Size,
  ties: read Ties,
  // For each animal, the position after its last event that an earlier clause names, or else 0.
  passing_ends: List<Size>,
  // The position of the last event that must pass, not counting the waiter's own.
  last_passer: Size,
  held: List<Entry> = [],
  held_cells: Set<Cell> = Set(),
  // For each event, the statements that put it after one that's held.
  tied_back_by: List<List<Size>>,
}

fn Queue.new(stretch: [Entry], ties: Ties, index: Size) -> Queue {
  waiter = stretch[0].event.animal
  var last_passer: Size = 0
  for at, entry in stretch {
    if ties.must_pass[at] and entry.event.animal != waiter { last_passer = at }
  }

  Queue {
    waiter,
    index,
    ties,
    passing_ends: Animal.all.map(animal => after_last_named(stretch, index, animal)),
    last_passer,
    tied_back_by: List.filled(stretch.size, List<Size>()),
  }
}

// Whether the next event goes ahead of those that are held. It's on top in the cells of `showing`.
fn Queue.lets_pass(self, at: Size, entry: Entry, showing: [Cell]) -> Bool {
  // These are what the queue is waiting for.
  if entry.is_named_before(@index) { return true }

  // The waiter keeps its own order, unless the statement has it pass itself.
  mover = entry.event.animal
  if mover == @waiter {
    return at > 0 and @passing_ends[Int(mover)] > 0 and @ties.passers[at]
  }

  // Any other animal always keeps its own order. So this passes if a named event of its animal's is
  // still to come, and waits if an earlier one is waiting.
  if at < @passing_ends[Int(mover)] { return true }
  if @held.any(other => other.event.animal == mover) { return false }

  // If it's bound both ways, one order has to be dropped, and the one that shows in the mud is
  // kept.
  lies_on_held = showing.any(cell => @held_cells.has(cell))
  if @ties.must_pass[at] { return not (@ties.must_wait[at] and lies_on_held) }

  // A free event passes only so as not to be overtaken, and only if that changes no overlap and
  // reverses no pair of a statement.
  at < @last_passer and not lies_on_held and @tied_back_by[at].is_empty()
}

fn Queue.hold(edit self, entry: Entry, trail: Trail) {
  @held.push(entry)
  for stamp in trail.stamps { @held_cells.add(stamp.cell) }
}

// A statement orders every pair of its events, so its tie carries on through one that has passed.
fn Queue.tie_back_followers(edit self, at: Size, is_held: Bool) {
  for (number, later) in @ties.links_from[at] {
    if is_held or @tied_back_by[at].has(number) { @tied_back_by[later].push(number) }
  }
}

// Returns the cells in which each event is on top. One that the statement adds covers nothing yet.
fn cells_showing(entries: [Entry], acted: [Trail]) -> List<List<Cell>> {
  var showing = List.filled(entries.size, List<Cell>()), covered = Set<Cell>()
  for at, entry in reverse entries {
    if entry.origin is none { continue }
    showing[at] = acted[at].stamps.map(stamp => stamp.cell).filter(cell => not covered.has(cell))
    covered.extend(showing[at])
  }

  showing
}

// How the events of a stretch are bound, when its first has to wait for those of earlier clauses.
// An event both must pass and must wait only if the statement contradicts what was told.
type Ties {
  // Each event's links to later ones, with the number of the statement that each belongs to.
  links_from: List<List<(Size, Size)>>,
  must_pass: List<Bool>,
  must_wait: List<Bool>,
  // These pass even if there's a contradiction, and no other event of the waiting animal's does.
  passers: List<Bool>,
}

fn Ties.new(stretch: [Entry], orders: Orders, index: Size) -> Ties {
  waiter = stretch[0].event.animal
  stays = stays_of(stretch, waiter)
  graph =
    told_orders.graph_of(stretch.size, orders.links() + stays + others_own_orders(stretch, waiter))

  // If the animal has to pass itself, so do the journeys that were told to lead up to that, unless
  // they were told to follow the first event. Each takes along the pauses at its end.
  leads = graph.ancestors(
    stretch.map(entry => entry.event.animal == waiter and entry.is_named_before(index))
  )

  // allow(slow-guard): the guard loops over the starts, and there's only one.
  follows = graph.reached([0])
  var passers = stretch.map(entry => entry.is_named_before(index))
  for at, entry in stretch {
    if entry.event.is_journey_of(waiter) and leads[at] and not follows[at] { passers[at] = true }
  }

  for stay in stays { passers[stay.later] = passers[stay.earlier] }

  var links_from = List.filled(stretch.size, List<(Size, Size)>())
  for number, links in orders.statements.keys() {
    for link in links { links_from[link.earlier].push((number, link.later)) }
  }

  waiters =
    List.filled_by(stretch.size, at => stretch[at].event.animal == waiter and not passers[at])
  Ties {
    must_pass: graph.ancestors(passers),
    must_wait: graph.descendants(waiters),
    links_from,
    passers,
  }
}

// Pairs each of this animal's journeys with the pauses at its end, except any that a clause names.
fn stays_of(stretch: [Entry], animal: Animal) -> List<Order> {
  var stays = List<Order>(), arrival: Size? = none
  for at, entry in stretch {
    if entry.event.is_journey_of(animal) {
      arrival = at
    } else if entry.event.animal == animal and entry.clause is none and arrival is some(earlier) {
      stays.push(Order { earlier, later: at })
    }
  }

  stays
}

// Pairs each event with its animal's next, for every animal but this one.
fn others_own_orders(stretch: [Entry], waiter: Animal) -> List<Order> {
  var orders = List<Order>(), latest = Map<Animal, Size>()
  for at, entry in stretch {
    if entry.event.animal == waiter { continue }
    if latest.get(entry.event.animal) is some(earlier) { orders.push(Order { earlier, later: at }) }
    latest[entry.event.animal] = at
  }

  orders
}
