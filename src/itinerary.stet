// Fits some of an animal's events in among the rest, so that each starts where it may and a set of
// orders holds. Events are known by their positions in one list.
import graph { Graph }
import ./ground { Place }
import ./told_orders { Order }

// An event, with the places that it may start from. A pause has no destination.
pub data Leg { at: Size, starts: Places, destination: Place? }

// A leg that could go elsewhere. `gap` is how many fixed legs it had best come after. Failing that
// it goes as near there as it can, or as late as it can if it's new.
pub data LooseLeg { leg: Leg, gap: Size, is_new: Bool }

// One animal's events. Each of the two lists keeps its order.
pub data Itinerary { home: Place, fixed: List<Leg> = [], loose: List<LooseLeg> = [] }

// A set of places, as a bit for each.
pub type Places { bits: u8 = 0 }

pub fn Places.of(places: [Place]) -> Places {
  var bits: u8 = 0
  for place in places { bits |= u8(1) << Int(place) }
  Places { bits }
}

fn Places.has(self, place: Place) -> Bool { (@bits & (u8(1) << Int(place))) != 0 }

// Returns the places from which this leg leads to one of these.
fn Leg.leads_to(self, ends: Places) -> Places {
  to = @destination else return Places { bits: @starts.bits & ends.bits }
  if ends.has(to) { @starts } else { Places {} }
}

// Returns each itinerary's events in an order that agrees with the others' and with these orders,
// or none if it has no such order.
pub fn fit_all(itineraries: [Itinerary], orders: [Order]) -> List<List<Size>?> {
  count = itineraries.sum(own => own.fixed.size + own.loose.size)
  var known = Set.of(orders), fitted = List<List<Size>?>()
  for own in itineraries {
    known.extend(told_orders.chain(own.fixed.map(leg => leg.at)))
  }

  for turn, own in itineraries {
    // One animal's choice mustn't take the only place that's left for another's event.
    loop {
      (had, bounds) = (known.size, told_orders.graph_of(count, known.keys()))
      for other in itineraries[turn..] {
        if Choices.of(other, bounds) is some(choices) { known.extend(choices.forced_orders()) }
      }

      if known.size == had { break }
    }

    best = Choices.of(own, told_orders.graph_of(count, known.keys()))?.best()
    if best is some(positions) { known.extend(told_orders.chain(positions)) }
    fitted.push(best)
  }

  fitted
}

// All the ways to merge an itinerary's two lists.
type Choices {
  own: read Itinerary,
  // How many loose legs have to come before each fixed one, at least and at most.
  windows: List<(Int, Int)>,
  // Where the animal may be for the rest to fit, by how many loose and fixed legs have gone by.
  viable: List<List<Places>>,
}

// Returns none if there's no way. `bounds` has an edge from each event to those that follow it.
fn Choices.of(own: Itinerary, bounds: Graph) -> Choices? {
  goals: List<Int> = own.loose.map(loose => loose.leg.at)

  // allow(slow-guard): the guard reads each goal once, as the search itself does.
  (ahead, behind) = (bounds.first_goal(goals), bounds.reversed().first_goal(goals.reversed()))
  var choices = Choices {
    own,
    windows: own.fixed.map(
      leg => (goals.size - (behind[leg.at] else goals.size), ahead[leg.at] else goals.size)
    ),
    viable: List.filled(own.loose.size + 1, List.filled(own.fixed.size + 1, Places {})),
  }

  choices.viable[own.loose.size][own.fixed.size] = Places.of(Place.all)
  for loose in reverse 0..own.loose.size + 1 {
    for fixed in reverse 0..own.fixed.size + 1 {
      onward = choices.by_loose(loose, fixed).bits | choices.by_fixed(loose, fixed).bits
      choices.viable[loose][fixed].bits |= onward
    }
  }

  if choices.viable[0][0].has(own.home) { choices } else { none }
}

// Where the animal may be after this many legs of each kind, if a loose one is to come next.
fn Choices.by_loose(self, loose: Size, fixed: Size) -> Places {
  next = @own.loose.get(loose) else return Places {}
  next.leg.leads_to(@viable[loose + 1][fixed])
}

// The same, if a fixed one is to come next.
fn Choices.by_fixed(self, loose: Size, fixed: Size) -> Places {
  next = @own.fixed.get(fixed) else return Places {}
  (least, most) = @windows[fixed]
  if least <= loose <= most { next.leads_to(@viable[loose][fixed + 1]) } else { Places {} }
}

// Returns the events in order. Where either kind could come next, it asks about the loose one,
// giving the gap that it would be in.
fn Choices.merged(self, should_go: fn(LooseLeg, Size) -> Bool) -> List<Size> {
  var loose: Size = 0, fixed: Size = 0, place = @own.home, positions = List<Size>()
  while loose < @own.loose.size or fixed < @own.fixed.size {
    is_loose = @by_loose(loose, fixed).has(place)
      and (not @by_fixed(loose, fixed).has(place) or should_go(@own.loose[loose], fixed))
    leg = if is_loose { @own.loose[loose].leg } else { @own.fixed[fixed] }
    positions.push(leg.at)
    place = leg.destination else place
    if is_loose { loose += 1 } else { fixed += 1 }
  }

  positions
}

fn Choices.best(self) -> List<Size> {
  @merged((loose, gap) => gap == loose.gap or (gap > loose.gap and not loose.is_new))
}

// Returns orders that hold whichever way is chosen.
fn Choices.forced_orders(self) -> List<Order> {
  is_loose = Set.of(@own.loose.map(loose => loose.leg.at))
  (earliest, latest) = (@merged((_, _) => true), @merged((_, _) => false))
  told_orders.chain(earliest).filter(order => is_loose.has(order.later))
    + told_orders.chain(latest).filter(order => is_loose.has(order.earlier))
}
