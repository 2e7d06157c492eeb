// Lets tests play the game by its keys, and read what it shows.
import extra/term_ui as ui
import extra/tui
import ./account { Account }
import ./app { App }
import ./ground { Cell }
import ./screen { cells_where, my_patch, riverbed }
import ./shorthand { initials }
import ./story
import ./tides { TideNumber }
import ./view

pub const escape = "\x1b"
pub const next_tide = "\x0e"
pub const previous_tide = "\x10"
pub const ask = "\x07"
pub const gather = "\x0f"
pub const replay = "\x12"
pub const take_back = "\x14"
pub const up = "\x1b[A"
pub const down = "\x1b[B"
pub const shift_up = "\x1b[1;2A"
pub const shift_down = "\x1b[1;2B"
pub const home = "\x1b[H"
pub const delete = "\x1b[3~"
pub const shift_delete = "\x1b[3;2~"
pub const ctrl_d = "\x04"
pub const backspace = "\x7f"
pub const clear_line = "\x15"
pub const wheel_up = "\x1b[<64;5;16M"

pub const key_choices: List<Text> = [
  "h w p",
  "f r r",
  "f p",
  "f w d",
  "f r from den to log",
  " at reeds",
  " before ",
  " after ",
  " then ",
  "\r",
  "\t",
  escape,
  up,
  down,
  shift_up,
  shift_down,
  delete,
  clear_line,
  replay,
  ask,
  gather,
  take_back,
  next_tide,
  previous_tide,
]

// A Session runs the view with no terminal.
pub type Game { pub app: App, pub session: ui.Session }

pub fn Game.new(number: TideNumber) -> Game {
  Game { app: App(number), session: ui.Session.new((80, 24)) }
}

pub fn Game.frame(edit self) -> tui.Frame {
  @session.render((edit provider) => with ui.View = edit provider {
    view.show(edit @app, :true_color)
  })
}

pub fn Game.tick(edit self) -> Text {
  @session.advance(view.step_time)
  @frame().text()
}

// Types these keys, waits for any acting to end, and returns the text of the screen.
pub fn Game.press(edit self, keys: Str) -> Text {
  @session.send_keys(keys)
  var screen = @frame().text()
  while @app.is_acting() { screen = @tick() }
  screen
}

// Enters each of these statements by itself.
pub fn Game.tell_each(edit self, lines: Str) {
  for line in lines.split_text(", ") { _ = @press("{line}\r") }
}

pub fn Game.account(self) -> Account { @app.progress.account }

pub fn Game.initials(self) -> Text { initials(@account().events) }

pub fn Game.selection(self) -> Text { story.trails(@account().events)[@app.selected].words() }

pub fn Game.message(edit self) -> Text { "{@frame().text().lines()[21].trim()}" }

// The cell that's marked, which has to be the same on both patches.
pub fn Game.marked(edit self) -> Cell? {
  frame = @frame()
  cells = cells_where(frame, riverbed, style => style.reverse)
  expect cells.size <= 1
  expect cells_where(frame, my_patch, style => style.reverse and style.underline) == cells
  cells.first()
}
