// Finds a glowing cell to point out, and a step to offer about an animal whose print is in it.
import diff
import ./account { Account }
import ./animals { Animal }
import ./ground { Cell }
import ./mud { Mud }
import ./statement { Clause, Statement }
import ./story { Event, Trail }
import ./tides { Tide }

pub data Hint { cell: Cell, step: Step }

// A statement means the last of several trails that are alike only if it can't mean the earlier
// ones instead, so an order names its earlier trail this many `times`.
pub type Step = add(Trail) | remove(at: Size) | reorder(earlier: Trail, times: Size, later: Trail)

// What to type to take this step, unless it's a removal.
pub fn Step.statement(self) -> Text? {
  match self {
    :add(trail) => trail.words()
    :remove(_) => none
    :reorder(earlier, times, later) =>
      "{List.filled(times, earlier.words()).join(" then ")} before {later.words()}"
  }
}

// Whether the cell glows, and the step is about an animal whose print is there. An order has to be
// one that the mud settles: both events tread on the cell, and the later leaves the print that
// shows.
pub spec fn is_fair(hint: Hint, truth: [Event], events: [Event]) -> Bool {
  (seen, made) = (story.visible(truth, hint.cell), story.visible(events, hint.cell))
  seen != made and match hint.step {
    :add(trail) => seen?.animal == trail.event.animal or made?.animal == trail.event.animal
    :remove(at) =>
      at < events.size and (seen?.animal == events[at].animal or made?.animal == events[at].animal)
    :reorder(earlier, _, later) => is_told(earlier, events)
      and is_told(later, events)
      and story.print_left(earlier.event, earlier.start, hint.cell) is not none
      and seen is not none
      and story.print_left(later.event, later.start, hint.cell) == seen
  }
}

pub spec fn is_told(trail: Trail, events: [Event]) -> Bool {
  any at in 0..events.size { story.is_acted_out(trail, events, at) }
}

// The account mustn't solve the tide already.
pub fn Hint.new(tide: Tide, account: Account) -> Hint {
  claim is_fair(result, tide.events, account.events)

  // If reordering the animals would be enough, nothing is added or removed.
  claim if story.fitting_order(account.events, tide.real) is not none {
    result.step is :reorder(_, _, _)
  }

  (acted, mine) = (story.trails(account.events), story.act_out(account.events))
  glowing = ground.all_cells.filter(cell => mud.difference(tide.real, mine, cell) is not none)
  if story.fitting_order(account.events, tide.real) is some(goal) {
    return reordering_hint(tide.real, acted, goal, glowing)
  }

  // Where the right print is only buried, the order may be all that's wrong, so those cells come
  // last.
  astray = Animal.all.filter(
    animal => own_events(account.events, animal) != own_events(tide.events, animal)
  )
  unburied = glowing.filter(cell => buried_trail(tide.real, acted, cell) is none)
  for cells in [unburied, glowing] {
    prove every cell in cells { tide.real.at(cell) != mine.at(cell) }
    for animal in astray {
      own_cells = cells.filter(cell => shows(tide.real, cell, animal) or shows(mine, cell, animal))
      if own_cells.is_empty() { continue }
      (step, trail) = mending(tide, account, animal)
      return Hint { cell: telling_cell(own_cells, trail, tide.real, mine), step }
    }
  }

  // Whatever else is wrong is out of sight, until the animals that do show are in order.
  reordering_hint(tide.real, acted, tide.events, glowing)
}

fn own_events(events: [Event], animal: Animal) -> List<Event> {
  events.filter(event => event.animal == animal)
}

fn shows(patch: Mud, cell: Cell, animal: Animal) -> Bool { patch.at(cell)?.animal == animal }

// Of these cells, prefers one in which either patch shows a print of this very trail.
fn telling_cell(cells: [Cell], trail: Trail, real: Mud, mine: Mud) -> Cell {
  claim cells.has(result)

  cells.first_where(
    cell => trail.print_in(cell) is some(print)
      and (real.at(cell) == print or mine.at(cell) == print)
  ) else cells[0]
}

// Returns the position of the last trail that leaves the print which the riverbed shows in this
// cell.
fn buried_trail(real: Mud, acted: [Trail], cell: Cell) -> Size? {
  seen = try real.at(cell)
  acted.find_last_where(trail => trail.print_in(cell) == seen)
}

// Returns a step toward what this animal really did, and the trail that it adds or removes. Either
// one more of the animal's events is then right from its start, or one beyond those has gone. So
// the steps come to an end.
fn mending(tide: Tide, account: Account, animal: Animal) -> (Step, Trail) {
  claim match result.0 {
    :add(trail) => trail.event.animal == animal
    :remove(at) => at < account.events.size and account.events[at].animal == animal
    :reorder(_, _, _) => false
  }

  (own, truth) = (own_events(account.events, animal), own_events(tide.events, animal))
  right = own.common_prefix(truth).size
  if diff.items(own[right..], truth[right..]).first() is some(:added(_)) {
    missed = story.trails(truth)[right]
    if goes_in_after(account, own[..right], missed) { return (:add(missed), missed) }
  }

  at = position_of_own(account.events, animal, right)
  (:remove(at), story.trails(account.events)[at])
}

// Whether telling this trail would put it straight after these events of its animal's. It may be
// refused, or go to a later time when the animal is at the same place.
fn goes_in_after(take account: Account, earlier: [Event], missed: Trail) -> Bool {
  clause = Clause { event: missed.event, start: missed.start }
  _ = account.tell(Statement { clauses: [clause], is_ordering: false }) catch _ { return false }
  own_events(account.events, missed.event.animal).starts_with(earlier + [missed.event])
}

// Returns the position of the event that comes after this many of its animal's.
fn position_of_own(events: [Event], animal: Animal, count: Size) -> Size {
  List.filled_by(events.size, at => at).filter(at => events[at].animal == animal)[count]
}

// Brings up the print that belongs on top in one of the glowing cells. `goal` is a story that
// leaves the real mud, and in which each animal that's in those cells does just what it does in
// `acted`.
//
// One order can undo another, so the choice of cell matters. This works down from the end of
// `goal`. An order that's told for a later event shows in the mud by the time that an earlier one
// is moved, and `give_way` keeps an order that's both told and showing. So the steps can't go round
// in circles.
fn reordering_hint(real: Mud, acted: [Trail], goal: [Event], glowing: [Cell]) -> Hint {
  (due_on_top, on_top) = (story.top_trails(story.trails(goal)), story.top_trails(acted))
  cell = glowing.max_by(cell => (due_on_top[cell], on_top[cell])) else panic("a cell glows")
  Hint { cell, step: uncovering(real, acted, cell) }
}

// Puts the trail that's on top in this cell before the one whose print the riverbed shows there.
fn uncovering(real: Mud, acted: [Trail], cell: Cell) -> Step {
  buried = buried_trail(real, acted, cell) else panic("the account has the riverbed's print")
  top = acted.last_where(trail => trail.print_in(cell) is not none) else panic("a trail is on top")
  :reorder(top, acted[..buried].count(trail => trail == top) + 1, acted[buried])
}
