// A patch of mud, which shows only the top print in each cell, and how two patches differ.
import ./animals { Animal }
import ./ground { Cell, Heading }

pub type Stance = moving(Heading) | standing

// All that can be seen of a print. It doesn't say when it was made, or at what speed.
pub data Print { animal: Animal, stance: Stance }

// One footfall.
pub data Stamp { cell: Cell, print: Print }

pub data Mud { prints: Map<Cell, Print> }

// The print of the last of these stamps that falls in this cell.
pub spec fn top_print(stamps: [Stamp], cell: Cell) -> Print? {
  last = stamps.last() else return none
  if last.cell == cell { last.print } else { top_print(stamps[..stamps.size - 1], cell) }
}

// Returns smooth mud after these stamps have been pressed into it, in order.
pub fn Mud.stamped(stamps: [Stamp]) -> Mud {
  // A later print covers an earlier one in the same cell, and disturbs no other cell.
  claim every cell: Cell { result.at(cell) == top_print(stamps, cell) }

  var prints = Map<Cell, Print>()
  for at, stamp in stamps {
    invariant every cell: Cell { prints.get(cell) == top_print(stamps[..at], cell) }

    prints[stamp.cell] = stamp.print
  }

  Mud { prints }
}

pub fn Mud.at(self, cell: Cell) -> Print? { @prints.get(cell) }

pub type Difference =
  | missing   // Only the real mud has a print here.
  | extra     // Only the account leaves a print here.
  | mismatch  // Both have one, but not the same one.

pub fn difference(real: Mud, mine: Mud, cell: Cell) -> Difference? {
  claim (result is none) == (real.at(cell) == mine.at(cell))
  claim (result == :missing) == (real.at(cell) is not none and mine.at(cell) is none)
  claim (result == :extra) == (real.at(cell) is none and mine.at(cell) is not none)

  match (real.at(cell), mine.at(cell)) {
    (none, none) => none
    (some(_), none) => :missing
    (none, some(_)) => :extra
    (some(seen), some(made)) => if seen == made { none } else { :mismatch }
  }
}

pub fn is_explained(real: Mud, mine: Mud) -> Bool {
  claim result == every cell: Cell { real.at(cell) == mine.at(cell) }

  // Nobody is turned down with no difference to look at, or accepted while there is one.
  claim result == every cell: Cell { difference(real, mine, cell) is none }

  real.prints == mine.prints
}

// Whether this cell shows which of two trails came first: they leave different prints in it, and
// nothing covers it afterward.
pub spec fn settles_order(cell: Cell, one: [Stamp], other: [Stamp], later: [Stamp]) -> Bool {
  top_print(one, cell) is some(a)
    and top_print(other, cell) is some(b)
    and a != b
    and top_print(later, cell) is none
}

// Swapping two trails changes just the cells that settle their order.
pub proof fn order_shows_only_where_settled(
  earlier: [Stamp],
  one: [Stamp],
  other: [Stamp],
  later: [Stamp],
  cell: Cell,
) {
  claim (top_print(earlier + one + other + later, cell)
      != top_print(earlier + other + one + later, cell))
    == settles_order(cell, one, other, later)

  // Peel the layers off one order, from the top down.
  later_stamps_cover(earlier + one + other, later, cell)
  later_stamps_cover(earlier + one, other, cell)  // In this order, `other` lies on `one`.
  later_stamps_cover(earlier, one, cell)

  // Then do the same for the other order.
  later_stamps_cover(earlier + other + one, later, cell)
  later_stamps_cover(earlier + other, one, cell)
  later_stamps_cover(earlier, other, cell)  // Both orders end at the same bottom layer.
}

pub proof fn later_stamps_cover(earlier: [Stamp], later: [Stamp], cell: Cell) {
  claim top_print(earlier + later, cell) == (top_print(later, cell) else top_print(earlier, cell))
}
