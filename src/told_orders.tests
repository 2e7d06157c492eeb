import random

fn Orders.pairs(self) -> Set<Order> {
  var pairs = Set<Order>()
  for links in @statements {
    for link in links {
      reached = graph.reachable(
        [link.later],
        at => links.filter(next => next.earlier == at).map(next => next.later),
      )
      for later in reached { pairs.add(Order { earlier: link.earlier, later }) }
    }
  }

  pairs
}

test "however the events move, just the pairs that were told and never reversed are kept" (
  seed: Int,
) {
  var rng = random.new(seed), orders = Orders(), pairs = List<Order>()
  positions: List<Size> = List.filled_by(9, at => at)
  for _ in 0..12 {
    if rng.chance(0.4) {
      named = rng.sample(positions, rng.below(9)).sorted()
      orders.add(named)
      for at, later in named {
        pairs.extend(named[..at].map(earlier => Order { earlier, later }))
      }
    }

    var moved_to = copy positions
    for _ in 0..rng.below(3) { moved_to.swap(rng.below(9), rng.below(9)) }
    gone = rng.below(30)
    orders = orders.renumbered(at => if at == gone { none } else { moved_to[at] })
    pairs = pairs
      .filter(pair => pair.earlier != gone and pair.later != gone)
      .map(pair => Order { earlier: moved_to[pair.earlier], later: moved_to[pair.later] })
      .filter(pair => pair.earlier < pair.later)
    expect orders.pairs() == Set.of(pairs)
  }
}

test "removing an event joins the orders of separate statements" {
  var orders = Orders()
  orders.add([0, 1])
  orders.add([1, 2])
  expect orders.without(1).links() == [Order { earlier: 0, later: 1 }]
}
