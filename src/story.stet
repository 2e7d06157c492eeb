// A story is a list of events, each of which ends before the next begins. This module acts one out.
import ./animals { Animal, Gait }
import ./ground { Cell, Place }
import ./mud { Mud, Print, Stamp }

pub type Action = went(Gait, Place) | paused

// An event doesn't say where it starts, since that follows from the events before it.
pub data Event { animal: Animal, action: Action }

// The event as a player would type it.
pub fn Event.words(self) -> Text {
  match @action {
    :went(gait, to) => "{@animal.name} {gait.name} to {to.name}"
    :paused => "{@animal.name} paused"
  }
}

// An event as it was acted out, with the prints that it left.
pub data Trail { event: Event, start: Place, stamps: List<Stamp> }

pub fn Trail.end(self) -> Place {
  match @event.action {
    :went(_, to) => to
    :paused => @start
  }
}

fn footfalls(event: Event, start: Place) -> List<Stamp> {
  match event.action {
    :paused => [
      Stamp { cell: start.edge, print: Print { animal: event.animal, stance: :standing } },
    ]
    :went(gait, to) => {
      cells = ground.route(start, to)
      print = Print { animal: event.animal, stance: :moving(ground.heading(start, to)) }
      var stamps = List<Stamp>()
      for at in 0..cells.size by gait.stride { stamps.push(Stamp { cell: cells[at], print }) }
      stamps
    }
  }
}

// Returns a trail for each event.
pub fn trails(events: [Event]) -> List<Trail> {
  var places = Animal.all.map(animal => animal.home), acted = List<Trail>()
  for event in events {
    start = places[Int(event.animal)]
    trail = Trail { event, start, stamps: footfalls(event, start) }
    places[Int(event.animal)] = trail.end()
    acted.push(trail)
  }

  acted
}

// Returns every footfall of the story, in order.
pub fn all_stamps(events: [Event]) -> List<Stamp> { trails(events).flat_map(trail => trail.stamps) }

pub fn act_out(events: [Event]) -> Mud { Mud.stamped(all_stamps(events)) }

// Where this animal stands once these trails have been made.
pub fn whereabouts(acted: [Trail], animal: Animal) -> Place {
  acted.last_where(trail => trail.event.animal == animal)?.end() else animal.home
}

// Returns the position of the trail that's on top in each cell that has a print.
pub fn top_trails(acted: [Trail]) -> Map<Cell, Size> {
  var on_top = Map<Cell, Size>()
  for at, trail in acted {
    for stamp in trail.stamps { on_top[stamp.cell] = at }
  }

  on_top
}
