// Who lives by the river, and how they move.
import ./ground { Place }

pub table Animal | home: Place {
  heron          | :nest
  fox            | :den
  otter          | :pool
  deer           | :oak
  vole           | :reeds
}

// An animal leaves a print in every `stride`th cell that it crosses.
pub table Gait | stride: Int {
  walked       | 1
  trotted      | 2
  ran          | 3
}
