// The orders that the player has told, between the events at positions in an account.
import bitset { BitSet }
import graph { Graph }

// The event at one position comes before the event at another.
pub data Order { earlier: Size, later: Size }

// Pairs each of these positions with the next.
pub fn chain(positions: [Size]) -> List<Order> {
  var orders = List<Order>()
  for at in 1..positions.size {
    orders.push(Order { earlier: positions[at - 1], later: positions[at] })
  }

  orders
}

// Returns a graph of this many events, with an edge from the earlier of each order to the later.
pub fn graph_of(count: Size, orders: [Order]) -> Graph {
  edges = orders.map(order => (Int(order.earlier), Int(order.later)))
  Graph.from_edges(count, edges) else panic("each order is between two of the events")
}

// A statement tells the order of every pair of its events, which is too many to list for a long
// one. So each has a sorted list of links, and a pair still holds if that statement's links lead
// from the one event to the other.
pub type Orders { pub readonly statements: Set<List<Order>> = Set() }

pub fn Orders.new() -> Orders { Orders {} }

// While these are all in order, so is every pair that was told.
pub fn Orders.links(self) -> List<Order> { @statements.keys().flat_map(links => links) }

// Remembers that the events at these positions were told in this order.
pub fn Orders.add(edit self, positions: [Size]) { @add_links(chain(positions)) }

pub fn Orders.is_any_reversed(self, moved_to: fn(Size) -> Size) -> Bool {
  @statements.any(links => links.any(link => moved_to(link.earlier) > moved_to(link.later)))
}

// Returns the orders that still hold once the events have moved, by their new positions.
pub fn Orders.renumbered(self, moved_to: fn(Size) -> Size?) -> Orders {
  claim every link in @links() {
    if moved_to(link.earlier) is some(earlier)
        and moved_to(link.later) is some(later)
        and earlier < later {
      result.links().has(Order { earlier, later })
    }
  }

  var renumbered = Orders()
  for links in @statements {
    var kept = List<Order>(), is_broken = false
    for link in links {
      earlier = moved_to(link.earlier) else continue
      if moved_to(link.later) is some(later) and earlier < later {
        kept.push(Order { earlier, later })
      } else {
        is_broken = true
      }
    }

    if is_broken { kept.extend(fewest_links(followers(links, moved_to))) }
    renumbered.add_links(kept)
  }

  renumbered
}

// What came before the removed event still comes before what came after it, even if they were told
// in separate statements.
pub fn Orders.without(self, removed: Size) -> Orders {
  (intos, outs) = (
    @links().filter(link => link.later == removed),
    @links().filter(link => link.earlier == removed),
  )
  var joined = copy self
  joined.add_links(intos.flat_map(into => outs.map(out => Order {
    earlier: into.earlier,
    later: out.later,
  })))

  joined.renumbered(at => if at < removed { at } else if at > removed { at - 1 } else { none })
}

fn Orders.add_links(edit self, take links: List<Order>) {
  links.sort_by(link => (link.earlier, link.later))
  links.dedup()
  if not links.is_empty() { @statements.add(links) }
}

// Returns the events that one statement's links lead to from each, all by their new positions.
fn followers(links: [Order], moved_to: fn(Size) -> Size?) -> Map<Size, BitSet> {
  var by_origin = Map<Size, BitSet>(), found = Map<Size, BitSet>()
  for link in reverse links {
    var reached = copy by_origin.get(link.later) else BitSet()
    if moved_to(link.later) is some(at) { reached.add(at) }
    by_origin.get_or_insert(link.earlier, BitSet()).add_all(reached)
  }

  for origin, reached in take by_origin {
    if moved_to(origin) is some(at) { found[at] = reached }
  }

  found
}

// Returns just enough links to lead from each event to those of its followers that come after it.
fn fewest_links(followers_of: Map<Size, BitSet>) -> List<Order> {
  var links = List<Order>()
  for earlier, reached in followers_of {
    var unlinked = copy reached, latest = earlier
    while unlinked.first_from(latest + 1) is some(later) {
      links.push(Order { earlier, later })
      if followers_of.get(later) is some(beyond) { unlinked.remove_all(beyond) }
      latest = later
    }
  }

  links
}
