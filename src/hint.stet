// Finds a glowing cell to point out, and a step to offer about an animal whose print is in it.
import ./ground { Cell }
import ./mud { Mud }
import ./story { Event, Trail }

pub data Hint { cell: Cell, step: Step }

// A statement means the last of several trails that are alike only if it can't mean the earlier
// ones instead, so an order names its earlier trail this many `times`.
pub type Step = reorder(earlier: Trail, times: Size, later: Trail)

// What to type, to take this step.
pub fn Step.statement(self) -> Text? {
  match self {
    :reorder(earlier, times, later) =>
      "{List.filled(times, earlier.words()).join(" then ")} before {later.words()}"
  }
}

fn glowing_cells(real: Mud, told: Mud) -> List<Cell> {
  ground.all_cells.filter(cell => mud.difference(real, told, cell) is not none)
}

// Brings up the print that belongs on top in one of the glowing cells. `goal` is a story that
// leaves the real mud, and in which each animal that's in those cells does just what it does in
// `acted`.
//
// One order can undo another, so the choice of cell matters. This works down from the end of
// `goal`. An order that's told for a later event shows in the mud by the time that an earlier one
// is moved, and `give_way` keeps an order that's both told and showing. So the steps can't go round
// in circles.
fn reordering_hint(real: Mud, acted: [Trail], goal: [Event], glowing: [Cell]) -> Hint {
  (due_on_top, on_top) = (story.top_trails(story.trails(goal)), story.top_trails(acted))
  cell = glowing.max_by(cell => (due_on_top[cell], on_top[cell])) else panic("a cell glows")
  Hint { cell, step: uncovering(real, acted, cell) }
}

// Puts the trail that's on top in this cell before the one whose print the riverbed shows there.
fn uncovering(real: Mud, acted: [Trail], cell: Cell) -> Step {
  seen = real.at(cell) else panic("the riverbed has a print here")
  buried = acted.find_last_where(trail => trail.print_in(cell) == seen)
    else panic("the account has that print too")
  top = acted.last_where(trail => trail.print_in(cell) is not none) else panic("a trail is on top")
  :reorder(top, acted[..buried].count(trail => trail == top) + 1, acted[buried])
}
