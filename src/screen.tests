// Lets tests read the two patches off a frame, as a player would.
import extra/tui { Style }
import ./ground { Cell }

// Each character on the screen and its style, by row and column.
fn characters(frame: tui.Frame) -> List<List<(Char, Style)>> {
  frame.runs().map(row => row.flat_map(run => run.text.char_list().map(char => (char, run.style))))
}

// The column of the screen at which each patch begins.
pub const riverbed = 1
pub const my_patch = 41

// The two characters of a cell, on the patch that begins at the column `left`.
fn drawn_at(screen: [List<(Char, Style)>], left: Int, cell: Cell) -> [(Char, Style)] {
  screen[cell.row + 2][left + 2 * cell.column..][..2]
}

pub fn cells_where(frame: tui.Frame, left: Int, looks: fn(Style) -> Bool) -> List<Cell> {
  screen = characters(frame)
  ground.all_cells.filter(cell => drawn_at(screen, left, cell).all(((_, style)) => looks(style)))
}

// The colors that README.md promises, and what the title bar calls them.
pub table Hue | meaning: Str {
  amber       | "unexplained"
  red         | "extra"
  violet      | "wrong on top"
}

// Names a background as a player would, without the game's own table of colors. Dark mud has none.
pub fn hue(style: Style) -> Hue? {
  // A hint's mark is reversed, so its color is what shows behind the print.
  background = if style.reverse and style.underline { style.color } else { style.background }
  :rgb(red, green, blue) = background else return none
  if red < 80 { return none }
  if green < red / 3 and blue < red / 3 { return :red }
  if red / 2 < green < red and blue < red / 3 { return :amber }
  if green < red / 2 and blue > red { :violet } else { none }
}

// Checks that each cell of both patches glows as the two glyphs that are drawn there call for, and
// that the title bar counts them in the same colors. Returns the hue of each cell that differs.
pub fn check_glow(frame: tui.Frame) -> List<Hue> {
  screen = characters(frame)
  var hues = List<Hue>()
  for cell in ground.all_cells {
    (left, right) = (drawn_at(screen, riverbed, cell), drawn_at(screen, my_patch, cell))
    differs = left[0].0 != right[0].0 or left[1].0 != right[1].0
    due: Hue? = if not differs {
      none
    } else if right[0].0 == '·' {
      :amber
    } else if left[0].0 == '·' {
      :red
    } else {
      :violet
    }

    expect (left + right).all(((_, style)) => style.underline == differs and hue(style) == due)
    if due is some(glow) { hues.push(glow) }
  }

  legend = frame.runs()[0].filter_map(run => (try hue(run.style), "{run.text.trim()}"))
  expect legend == Hue.all
    .filter(kind => hues.has(kind))
    .map(kind => (kind, "{hues.count(other => other == kind)} {kind.meaning}"))
  hues
}
