// A story is a list of events, each of which ends before the next begins. This module acts one out.
part story_order, story_reshuffling

import ./animals { Animal, Gait }
import ./ground { Cell, Place }
import ./mud { Mud, Print, Stamp }

pub type Action = went(Gait, Place) | paused

// An event doesn't say where it starts, since that follows from the events before it.
pub data Event { animal: Animal, action: Action }

pub fn Event.is_journey(self) -> Bool { @action is :went(_, _) }

pub fn Event.is_journey_of(self, animal: Animal) -> Bool { @animal == animal and @is_journey() }

pub fn Event.destination(self) -> Place? {
  if @action is :went(_, to) { to } else { none }
}

// The event as a player would type it.
pub fn Event.words(self) -> Text {
  match @action {
    :went(gait, to) => "{@animal.name} {gait.name} to {to.name}"
    :paused => "{@animal.name} paused"
  }
}

// An event as it was acted out, with the prints that it left.
pub data Trail { event: Event, start: Place, stamps: List<Stamp> }

pub fn Trail.end(self) -> Place {
  match @event.action {
    :went(_, to) => to
    :paused => @start
  }
}

// The event as a player would type it, with where it starts.
pub fn Trail.words(self) -> Text {
  match @event.action {
    :went(gait, to) => "{@event.animal.name} {gait.name} from {@start.name} to {to.name}"
    :paused => "{@event.animal.name} paused at {@start.name}"
  }
}

pub fn Trail.cells(self) -> List<Cell> {
  claim every cell: Cell {
    result.has(cell) == (mud.top_print(@stamps, cell) is not none)
  }

  @stamps.map(stamp => stamp.cell)
}

pub fn Trail.print_in(self, cell: Cell) -> Print? {
  claim result == mud.top_print(@stamps, cell)

  @stamps.last_where(stamp => stamp.cell == cell)?.print
}

// Where an animal stands after these events: at the end of its last journey, or else at home.
pub spec fn place_after(events: [Event], animal: Animal) -> Place {
  last = events.last() else return animal.home
  if last.animal == animal and last.action is :went(_, to) { return to }
  place_after(events[..events.size - 1], animal)
}

// An animal treads on the first cell of its route, and then on one after each stride.
pub spec fn treads_on(route: [Cell], gait: Gait, cell: Cell) -> Bool {
  any at, crossed in route { crossed == cell and at % gait.stride == 0 }
}

// The print that an event leaves in a cell, if it starts at this place.
pub spec fn print_left(event: Event, start: Place, cell: Cell) -> Print? {
  :went(gait, to) = event.action else {
    return if cell == start.edge { Print { animal: event.animal, stance: :standing } } else { none }
  }

  if treads_on(ground.route(start, to), gait, cell) {
    Print { animal: event.animal, stance: :moving(ground.heading(start, to)) }
  } else {
    none
  }
}

// The print that the event at this position leaves in a cell, even if it's covered later.
pub spec fn print_left_by(events: [Event], at: Int, cell: Cell) -> Print? {
  event = events.get(at) else return none
  print_left(event, place_after(events[..at], event.animal), cell)
}

// What a story leaves showing in a cell: the print of the last event that trod there.
pub spec fn visible(events: [Event], cell: Cell) -> Print? {
  last = events.last() else return none
  earlier = events[..events.size - 1]
  print_left(last, place_after(earlier, last.animal), cell) else visible(earlier, cell)
}

fn footfalls(event: Event, start: Place) -> List<Stamp> {
  claim every cell: Cell {
    mud.top_print(result, cell) == print_left(event, start, cell)
  }

  match event.action {
    :paused => [
      Stamp { cell: start.edge, print: Print { animal: event.animal, stance: :standing } },
    ]
    :went(gait, to) => {
      cells = ground.route(start, to)
      print = Print { animal: event.animal, stance: :moving(ground.heading(start, to)) }
      var stamps = List<Stamp>()
      for at, crossed in cells {
        invariant every cell: Cell {
          mud.top_print(stamps, cell)
            == if treads_on(cells[..at], gait, cell) { some(print) } else { none }
        }

        if at % gait.stride == 0 { stamps.push(Stamp { cell: crossed, print }) }
      }

      stamps
    }
  }
}

// Whether this is the trail of the event at this position.
pub spec fn is_acted_out(trail: Trail, events: [Event], at: Int) -> Bool {
  0 <= at < events.size
    and trail.event == events[at]
    and trail.start == place_after(events[..at], trail.event.animal)
    and every cell: Cell {
      mud.top_print(trail.stamps, cell) == print_left(trail.event, trail.start, cell)
    }
}

// Returns a trail for each event.
pub fn trails(events: [Event]) -> List<Trail> {
  claim result.size == events.size
  claim every at, trail in result { is_acted_out(trail, events, at) }

  var places = Animal.all.map(animal => animal.home), acted = List<Trail>()
  for at, event in events {
    invariant every animal: Animal { places[Int(animal)] == place_after(events[..at], animal) }

    start = places[Int(event.animal)]
    trail = Trail { event, start, stamps: footfalls(event, start) }
    places[Int(event.animal)] = trail.end()
    acted.push(trail)
  }

  acted
}

// A trail without its prints.
pub data Outing { event: Event, start: Place }

pub fn Outing.end(self) -> Place { @event.destination() else @start }

// Returns an outing for each event, which is much quicker than making its trail.
pub fn outings(events: [Event]) -> List<Outing> {
  claim are_outings_of(result, events)

  var places = Animal.all.map(animal => animal.home), found = List<Outing>()
  for at, event in events {
    invariant every animal: Animal { places[Int(animal)] == place_after(events[..at], animal) }

    outing = Outing { event, start: places[Int(event.animal)] }
    places[Int(event.animal)] = outing.end()
    found.push(outing)
  }

  found
}

pub spec fn are_outings_of(found: [Outing], events: [Event]) -> Bool {
  found.size == events.size and every at, outing in found {
    outing.event == events[at] and outing.start == place_after(events[..at], events[at].animal)
  }
}

// Returns every footfall of the story, in order.
pub fn all_stamps(events: [Event]) -> List<Stamp> {
  claim every cell: Cell { mud.top_print(result, cell) == visible(events, cell) }

  acted = trails(events)
  prove every cell: Cell {
    mud.top_print(acted.flat_map(trail => trail.stamps), cell) == visible(events, cell)
  } by {
    trails_pile_up(acted, events, events.size, cell)
  }

  acted.flat_map(trail => trail.stamps)
}

proof fn trails_pile_up(acted: [Trail], events: [Event], count: Int, cell: Cell) {
  require 0 <= count <= acted.size and acted.size == events.size
  require every at, trail in acted { is_acted_out(trail, events, at) }

  claim mud.top_print(acted[..count].flat_map(trail => trail.stamps), cell)
    == visible(events[..count], cell)

  if count > 0 {
    trails_pile_up(acted, events, count - 1, cell)
    mud.later_stamps_cover(
      acted[..count - 1].flat_map(trail => trail.stamps),
      acted[count - 1].stamps,
      cell,
    )
  }
}

pub fn act_out(events: [Event]) -> Mud {
  claim every cell: Cell { result.at(cell) == visible(events, cell) }

  Mud.stamped(all_stamps(events))
}

// Where this animal stands once these events have happened.
pub fn whereabouts(events: [Event], animal: Animal) -> Place {
  claim result == place_after(events, animal)

  for event in reverse events {
    if event.animal == animal and event.action is :went(_, to) { return to }
  }

  animal.home
}

// Returns the position of the trail that's on top in each cell that has a print.
pub fn top_trails(acted: [Trail]) -> Map<Cell, Size> {
  claim every cell: Cell {
    result.get(cell)
      == acted.find_last_where(trail => mud.top_print(trail.stamps, cell) is not none)
  }

  var on_top = Map<Cell, Size>()
  for at, trail in acted {
    for stamp in trail.stamps { on_top[stamp.cell] = at }
  }

  on_top
}

// Returns these events in an order that leaves this mud and keeps each animal's own as they are, if
// there is one. How the animals were interleaved makes no difference to it. It lifts trails off
// from the top. Lifting one never hinders another, so it needn't backtrack.
pub fn fitting_order(events: [Event], real: Mud) -> List<Event>? {
  var piles = List.filled(Animal.all.size, List<Trail>())
  for trail in take trails(events) { piles[Int(trail.event.animal)].push(trail) }

  var covered = Set<Cell>(), lifted = List<Event>()
  loop {
    at = piles.find_where(pile => pile.last()?.could_leave(real, covered) else false) else break
    trail = piles[at].pop() else panic("the pile has a last trail")
    for stamp in trail.stamps { covered.add(stamp.cell) }
    lifted.push(trail.event)
  }

  if lifted.size == events.size and covered.size == real.prints.size {
    lifted.reversed()
  } else {
    none
  }
}

// Whether the mud shows each of this trail's prints, except in the cells that later trails cover.
fn Trail.could_leave(self, real: Mud, covered: Set<Cell>) -> Bool {
  @stamps.all(stamp => covered.has(stamp.cell) or real.at(stamp.cell) == stamp.print)
}
