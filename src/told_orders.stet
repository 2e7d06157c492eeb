// The orders that the player has told, between the events at positions in an account.
import bitset { BitSet }
import graph { Graph }

// The event at one position comes before the event at another.
pub data Order { earlier: Size, later: Size }

// Pairs each of these positions with the next.
pub fn chain(positions: [Size]) -> List<Order> {
  var orders = List<Order>()
  for at in 1..positions.size {
    orders.push(Order { earlier: positions[at - 1], later: positions[at] })
  }

  orders
}

// Returns a graph of this many events, with an edge from the earlier of each order to the later.
pub fn graph_of(count: Size, orders: [Order]) -> Graph {
  edges = orders.map(order => (Int(order.earlier), Int(order.later)))
  Graph.from_edges(count, edges) else panic("each order is between two of the events")
}

// A statement tells the order of every pair of its events, which is too many to list for a long
// one. So each has a sorted list of links, and a pair still holds if that statement's links lead
// from the one event to the other.
pub type Orders { pub readonly statements: Set<List<Order>> = Set() }

pub fn Orders.new() -> Orders { Orders {} }

// While these are all in order, so is every pair that was told.
pub fn Orders.links(self) -> List<Order> {
  claim every link: Order { result.has(link) == @has_link(link) }

  @statements.keys().flat_map(links => links)
}

pub spec fn Orders.has_link(self, link: Order) -> Bool {
  any links in @statements { links.has(link) }
}

// Remembers that the events at these positions were told in this order.
pub fn Orders.add(edit self, positions: [Size]) { @add_links(chain(positions)) }

pub fn Orders.is_any_reversed(self, moved_to: fn(Size) -> Size) -> Bool {
  @statements.any(
    links => links.any(
      link => link.earlier < link.later and moved_to(link.earlier) > moved_to(link.later)
    )
  )
}

// Returns the orders that still hold once the events have moved, by their new positions.
pub fn Orders.renumbered(self, moved_to: fn(Size) -> Size?) -> Orders {
  claim every link: Order {
    if @has_link(link)
        and moved_to(link.earlier) is some(earlier)
        and moved_to(link.later) is some(later)
        and earlier < later {
      result.has_link(Order { earlier, later })
    }
  }

  var renumbered = Orders()
  for links in @statements {
    moved = links.map(link => MovedLink {
      was: link,
      earlier: moved_to(link.earlier),
      later: moved_to(link.later),
    })

    renumbered.add_links(relinked(moved))
  }

  renumbered
}

// A link, with the new position of each of its events that's still there.
data MovedLink { was: Order, earlier: Size?, later: Size? }

// Returns one statement's links as they are once the events have moved.
fn relinked(links: [MovedLink]) -> List<Order> {
  claim every link in links {
    if link.earlier is some(earlier) and link.later is some(later) and earlier < later {
      result.has(Order { earlier, later })
    }
  }

  var kept = List<Order>(), is_broken = false
  for link in links {
    earlier = link.earlier else continue
    if link.later is some(later) and earlier < later {
      kept.push(Order { earlier, later })
    } else {
      is_broken = true
    }
  }

  if is_broken { kept + fewest_links(followers(links)) } else { kept }
}

// What came before the removed event still comes before what came after it, even if they were told
// in separate statements.
pub fn Orders.without(self, removed: Size) -> Orders {
  var bridges = List<Order>(), joined = copy self
  links = @links()
  for into in links.filter(link => link.later == removed) {
    for out in links.filter(link => link.earlier == removed) {
      bridges.push(Order { earlier: into.earlier, later: out.later })
    }
  }

  joined.add_links(bridges)
  joined.renumbered(at => if at < removed { at } else if at > removed { at - 1 } else { none })
}

fn Orders.add_links(edit self, take links: List<Order>) {
  claim every link: Order {
    if (old self).has_link(link) or (old links).has(link) { @has_link(link) }
  }

  links.sort_by(link => (link.earlier, link.later))
  links.dedup()
  if not links.is_empty() { @statements.add(links) }
}

// Returns the events that one statement's links lead to from each, all by their new positions.
fn followers(links: [MovedLink]) -> Map<Size, BitSet> {
  var by_origin = Map<Size, BitSet>(), found = Map<Size, BitSet>()
  for link in reverse links {
    var reached = copy by_origin.get(link.was.later) else BitSet()
    if link.later is some(at) { reached.add(at) }
    by_origin.get_or_insert(link.was.earlier, BitSet()).add_all(reached)
  }

  for link in links {
    if link.earlier is some(at) and by_origin.swap_remove(link.was.earlier) is some(reached) {
      found[at] = reached
    }
  }

  found
}

// Returns just enough links to lead from each event to those of its followers that come after it.
fn fewest_links(followers_of: Map<Size, BitSet>) -> List<Order> {
  var links = List<Order>()
  for earlier, reached in followers_of {
    var unlinked = copy reached, latest = earlier
    while unlinked.first_from(latest + 1) is some(later) {
      links.push(Order { earlier, later })
      if followers_of.get(later) is some(beyond) { unlinked.remove_all(beyond) }
      latest = later
    }
  }

  links
}
