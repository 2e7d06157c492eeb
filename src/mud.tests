const here = Cell { column: 3, row: 4 }
const there = Cell { column: 4, row: 3 }
const heron = Print { animal: :heron, stance: :moving(:east) }
const fox = Print { animal: :fox, stance: :moving(:east) }

fn mud_with(stamps: [(Cell, Print)]) -> Mud {
  Mud.stamped(stamps.map(((cell, print)) => Stamp { cell, print }))
}

test "a later print covers an earlier one" {
  patch = mud_with([(here, heron), (there, heron), (here, fox)])
  expect patch.at(here) == fox and patch.at(there) == heron
}

test "a covered print and the order of stamping are no part of the evidence" {
  real = mud_with([(here, heron), (there, heron), (here, fox)])
  expect is_explained(real, mud_with([(there, heron), (here, fox)]))
  expect not is_explained(real, mud_with([(here, fox), (there, heron), (here, heron)]))
}

test "each kind of difference is told apart" {
  real = mud_with([(here, heron)])
  expect difference(real, mud_with([]), here) == :missing
  expect difference(real, mud_with([(there, fox)]), there) == :extra
  expect difference(real, mud_with([(here, fox)]), here) == :mismatch
  expect difference(real, mud_with([(here, Print { ..heron, stance: :standing })]), here)
    == :mismatch
}
