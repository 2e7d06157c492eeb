// Draws a patch of mud. A cell is two characters wide: a foot, and the way that it points.
import colors { ColorSupport }
import extra/tui { Color, Frame, Style }
import ./animals { Animal }
import ./ground { Cell, Heading, Place }
import ./mud { Difference, Mud, Print, Stamp }

pub const width = 2 * ground.columns
pub const height = ground.rows

pub table foot(animal: Animal) -> Str {
  :heron => "Ψ"
  :fox   => "♣"
  :otter => "¤"
  :deer  => "∩"
  :vole  => "∴"
}

table animal_color(animal: Animal) -> Color {
  :heron => :rgb(175, 215, 255)
  :fox   => :rgb(255, 165, 95)
  :otter => :rgb(125, 235, 185)
  :deer  => :rgb(255, 245, 175)
  :vole  => :rgb(255, 180, 220)
}

table arrow(heading: Heading) -> Str {
  :north     => "↑"
  :northeast => "↗"
  :east      => "→"
  :southeast => "↘"
  :south     => "↓"
  :southwest => "↙"
  :west      => "←"
  :northwest => "↖"
}

table signpost(place: Place) -> (Str, Color) {
  :nest  => ("(nest)", :rgb(135, 115, 70))
  :oak   => (" oak  ", :rgb(40, 95, 45))
  :den   => (" den  ", :rgb(20, 14, 10))
  :pool  => ("≈pool≈", :rgb(30, 95, 150))
  :log   => ("=log==", :rgb(115, 70, 40))
  :reeds => ("reeds‖", :rgb(85, 115, 40))
  :stone => ("stone ", :rgb(100, 105, 112))
}

// The dots make it easy to count the gap between two prints.
const bare_mud: Text = "· "

const mud_color: Color = :rgb(48, 37, 28)
const grain_color: Color = :rgb(104, 86, 68)
const sign_color: Color = :rgb(245, 240, 230)

// Reversed, so that it shows without color, and gray, so that it's like no glow.
const lit_style = Style { color: :rgb(180, 180, 180), background: :rgb(0, 0, 0), reverse: true }

table full_glow(difference: Difference) -> (Int, Int, Int) {
  :missing  => (116, 86, 8)
  :extra    => (156, 30, 30)
  :mismatch => (125, 40, 175)
}

// Each kind's own hue, and bright enough to stand out among the other glows.
table mark_color(difference: Difference) -> Color {
  :missing  => :rgb(255, 200, 30)
  :extra    => :rgb(255, 60, 60)
  :mismatch => :rgb(230, 90, 255)
}

pub type Percent = Int where 0 <= it <= 100

pub fn glow_color(difference: Difference, brightness: Percent = 100) -> Color {
  (red, green, blue) = full_glow(difference)
  :rgb(u8(red * brightness / 100), u8(green * brightness / 100), u8(blue * brightness / 100))
}

pub fn print_style(animal: Animal) -> Style {
  Style { color: animal_color(animal), background: mud_color, bold: true }
}

fn glyph(print: Print) -> Text {
  match print.stance {
    :moving(heading) => foot(print.animal) + arrow(heading)
    :standing => foot(print.animal).repeat(2)
  }
}

// `glow` gives the color of each cell that glows. Those cells are underlined too, for a terminal
// that has no colors. A cell that's `lit` and also glows keeps its glow, and turns italic.
pub fn draw(
  edit frame: Frame,
  shown: Mud,
  palette: ColorSupport,
  glow: fn(Cell) -> Color?,
  lit: [Cell] = [],
) {
  for cell in ground.all_cells {
    var text = bare_mud, style = Style { color: grain_color, background: mud_color }
    if shown.at(cell) is some(print) { (text, style) = (glyph(print), print_style(print.animal)) }
    if glow(cell) is some(background) {
      style = Style { ..style, background, underline: true, italic: lit.has(cell) }

      // With only 16 colors, the glow is too bright for the animals' own colors to show on it.
      if palette is :ansi16 { style = Style { ..style, color: :black, bold: false } }
    } else if lit.has(cell) {
      style = lit_style
    }

    put(edit frame, cell, text, style)
  }

  for place in Place.all {
    (name, background) = signpost(place)
    west_end = Cell { ..place.center, column: place.center.column - 1 }
    put(edit frame, west_end, name, Style { color: sign_color, background })
  }
}

// Lights up the footfall that has just landed, so that the eye can follow the animal.
pub fn draw_actor(edit frame: Frame, stamp: Stamp) {
  style = Style { ..print_style(stamp.print.animal), reverse: true }
  put(edit frame, stamp.cell, glyph(stamp.print), style)
}

// Draws the cell that a hint is about. While the account is replayed, it may not be glowing.
pub fn draw_mark(edit frame: Frame, shown: Mud, cell: Cell, difference: Difference?) {
  style = match difference {
    some(kind) => Style { ..lit_style, color: mark_color(kind), underline: true }
    none => lit_style
  }

  put(edit frame, cell, shown.at(cell).map(glyph) else bare_mud, style)
}

fn put(edit frame: Frame, cell: Cell, text: Str, style: Style) {
  frame.put(2 * cell.column, cell.row, text, style)
}
