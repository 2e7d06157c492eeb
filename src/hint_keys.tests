// Hints as the player meets them, by Ctrl-G. The choice of a step is tested in hint.tests.
import ./game {
  Game, ask, clear_line, delete, escape, home, key_choices, next_tide, previous_tide, replay,
  shift_down, shift_up, take_back, up, wheel_up,
}
import ./ground { Cell }
import ./screen { Hue, cells_where, check_glow, hue, my_patch, riverbed }

// The first press.

test "Ctrl-G marks a cell, says what each patch has there, and selects the event that left mine" {
  (number, keys, message, selection) = each(
    (
      3,
      "f r r\rh w p\r{up}",
      "has the fox's print there, and you have the heron's print.",
      "heron walked",
    ),
    (1, "h w p\rf r l\r{up}", "has none there, and you have the fox's print.", "fox ran"),
    (1, "h t p\rv p\r", "has the heron's print there, and you have none.", "vole paused"),
    (
      1,
      "h w p then w n\rh w p\rh w n\r{up}",
      "heron heads southeast there, and yours heads northwest.",
      "heron walked from pool",
    ),
    (1, "h w p then p\r{up}", "has none there, and you have the heron's print.", "heron paused"),
  )
  var game = Game(number)
  before = game.press(keys)
  hues = check_glow(game.frame())
  expect game.marked() is none

  // No print and no glow is hidden.
  expect game.press(ask).lines()[..14] == before.lines()[..14] and check_glow(game.frame()) == hues
  expect game.marked() is not none
  expect game.message().ends_with(message) and game.selection().starts_with(selection)
}

test "Ctrl-G skips the acting, and judges the whole account" {
  (keys, message) = each(
    ("h w p then f r r", "Nothing glows."),
    ("f r r then h w p", "The riverbed has the fox's print there, and you have the heron's print."),
  )
  var game = Game(3)
  game.session.send_keys("{keys}\r{ask}")
  expect game.message() == message and not game.app.is_acting()
}

test "a hint ends at a change, Ctrl-T, Esc or another tide" {
  var game = Game(3)
  _ = game.press("f r r\rh w p\rv p\r{ask}")
  _ = game.press(
    each(
      "d p\r",
      "f r r before h w p\r",
      "\t\r",
      delete,
      shift_up,
      take_back,
      escape,
      next_tide,
      "{next_tide}{previous_tide}",
    )
  )
  expect game.marked() is none and not game.message().contains("The riverbed")
}

test "Ctrl-T ends a hint, even with nothing to take back" {
  var game = Game(1)
  expect game.press("{ask}{take_back}").contains("Nothing to take back.") and game.marked() is none
}

test "the mark outlasts whatever else is pressed" {
  var game = Game(1)
  _ = game.press("h w p\rf r l\r{ask}")
  cell = game.marked()
  _ = game.press(
    each(
      "fox",
      up,
      wheel_up,
      "\t",
      "\r",
      "zzz\r",
      shift_down,
      replay,
      previous_tide,
      "?{escape}",
      "x{ask}",
    )
  )
  expect cell is not none and game.marked() == cell
}

test "Ctrl-G only asks for Esc, during a rewording or with something typed" {
  var game = Game(3)
  _ = game.press("f r r\rh w p\r{up}\t{ask}")
  expect game.message() == "Press Esc to clear the line first." and game.marked() is none
  expect game.app.is_rewording and game.app.draft == "fox ran to reeds" and game.app.selected == 0
  _ = game.press("{clear_line}{ask}")
  expect game.app.is_rewording and game.marked() is none

  typed = each("fox w", " ")
  _ = game.press("{escape}")
  _ = game.press("{typed}{ask}")
  expect game.message() == "Press Esc to clear the line first." and game.app.draft == typed
  _ = game.press(escape)
  expect game.press("h w p before f r r\r").lines()[0].ends_with("✓ Solved")
}

test "Ctrl-G doesn't skip the acting when it asks for Esc" {
  var game = Game(1)
  game.session.send_keys("h w p\rx{ask}")
  expect game.message() == "Press Esc to clear the line first." and game.app.is_acting()
}

test "each first press counts as a hint, on its own tide" {
  var game = Game(1)
  for _ in 0..3 { _ = game.press("{ask}{ask}{escape}") }
  expect game.press("h w p\r").lines()[0].ends_with("✓ Solved with 3 hints")
  expect game.press("{next_tide}d t l\ro r r\r").lines()[0].ends_with("✓ Solved")
}

// The second press.

// Asks for a hint and takes its step, as its message says, until the tide is solved. Returns each
// statement, or "Delete".
fn Game.follow_hints(edit self) -> List<Text> {
  var taken = List<Text>()
  while not @press("").contains("✓ Solved") {
    expect taken.size < 100
    before = @account().events
    _ = @press("{ask}{ask}")
    is_removal = @message().ends_with("Delete removes it.")
    expect @app.draft.is_empty() == is_removal and @account().events == before
    taken.push(if is_removal { "Delete" } else { @app.draft })
    @session.send_keys(if is_removal { delete } else { "\r" })
    _ = @frame()
    if @app.is_acting() { _ = @press("\r") }  // This skips the acting.
    expect @app.notice is none and @account().events != before
  }

  taken
}

test "the second Ctrl-G puts a missed event in the line, and the third changes nothing" {
  var game = Game(1)
  _ = game.press(ask)
  expect game.message() == "The riverbed has the heron's print there, and you have none."
  amber = cells_where(game.frame(), riverbed, style => hue(style) == :amber)
  expect amber.any(cell => game.marked() == cell)
  screen = game.press(ask)
  expect screen.contains("> heron walked from nest to pool") and game.initials() == ""
  before = game.app
  expect game.press(ask) == screen and game.app == before
  expect game.press("\r").lines()[0].ends_with("✓ Solved with 1 hint")
  expect game.press(ask).contains("Nothing glows.") and game.marked() is none
  expect game.press("{take_back}{next_tide}{previous_tide}h w p\r")
    .lines()[0]
    .ends_with("✓ Solved with 1 hint")
}

test "the second Ctrl-G offers an order, which is an ordinary change" {
  var game = Game(3)
  _ = game.press("f r r\rh w p\r{up}{ask}")
  expect game.marked() == Cell { column: 11, row: 4 }
  expect game.press(ask)
    .contains("> heron walked from nest to pool before fox ran from den to reeds")
  expect game.press("\r").contains("✓ Solved")
  _ = game.press(take_back)
  expect game.initials() == "f r r, h w p"
  expect game.marked() is none
}

test "the second Ctrl-G selects an event to remove, and leaves that to Delete" {
  var game = Game(1)
  _ = game.press("h w p\rf r l\r{up}{ask}")
  red = cells_where(game.frame(), my_patch, style => hue(style) == :red)
  expect red.size == 3 and red.any(cell => game.marked() == cell)
  _ = game.press("{each("", up)}{ask}")
  expect game.message() == `Try it without "fox ran from den to log". Delete removes it.`
  expect game.account().events.size == 2
  expect game.press(delete).contains("✓ Solved")
}

test "a hint doesn't say to press a key that would no longer take its step" {
  (keys, others) = each(
    ("f r l\r", up),
    ("f r l\r", "x"),
    ("f r l\r", "x{home}{delete}"),
    ("{delete}", clear_line),
    ("{delete}", " then p"),
  )
  var game = Game(1)
  _ = game.press("h w p\r{keys}{ask}{ask}")
  _ = game.press(others)
  expect game.message().starts_with("The riverbed has")

  // Nor does another Ctrl-G undo what was pressed.
  (draft, selected) = (game.app.draft, game.app.selected)
  _ = game.press(ask)
  expect game.app.draft == draft and game.app.selected == selected
}

test "an offered statement that outlasts its hint is like anything else that's typed" {
  var game = Game(1)
  _ = game.press("{ask}{ask}{take_back}{ask}")
  expect game.message() == "Press Esc to clear the line first."
  expect game.app.draft == "heron walked from nest to pool"
}

test "a step leaves out an animal whose order the mud doesn't settle" {
  var game = Game(5)
  _ = game.press("f r l\rh w p\rv w d\r")
  expect game.follow_hints()
    == ["vole walked from reeds to den before heron walked from nest to pool"]
  expect game.account().events[0].animal == :fox
}

test "a hint brings its event into sight" {
  var game = Game(20)
  screen = game.press(
    "h w l then t o then w d then p then r s\rf w r\rd t r then w p then t n\rv t s then t p\r"
  )
  expect check_glow(game.frame()) == [:violet, :violet] and not screen.contains("fox walked")
  expect game.press(ask).contains("fox walked")
    and game.selection() == "fox walked from den to reeds"
  _ = game.press(escape)
  steps = game.follow_hints()
  expect steps.size <= 2 and game.account().events.size == 11
  expect steps.all(step => step.starts_with("fox walked from den to reeds before heron"))
}

test "the steps tell two pauses apart" {
  var game = Game(60)
  _ = game.press(
    "h t l then p\rf w r then t n\ro p then w o then p then r p\rd w l\rv w p then w s\r"
  )
  expect check_glow(game.frame()) == List.filled(6, Hue.violet)
  expect game.follow_hints().all(step => step.contains(" before "))
  expect game.account().events.size == 11
}

test "the steps mend a wrong gait and a missing pause" {
  var game = Game(4)
  _ = game.press("o r s\ro r d\r")
  expect game.follow_hints()
    == ["Delete", "otter walked from pool to stone", "otter paused at stone"]
}

type FewChoices = List<u8> where it.size <= 30

test "whatever was pressed, Ctrl-G loses nothing, and its steps solve the tide" (
  choices: FewChoices,
) {
  set_time_limit(120s)
  var game = Game(3)
  _ = game.press("v w l then d p\r")
  for choice in choices {
    game.session.send_keys(key_choices[choice % key_choices.size])
    _ = game.tick()
    var asked = copy game.app
    for _ in 0..3 { asked.ask_for_hint() }
    expect asked.progress.account == game.account() and asked.is_rewording == game.app.is_rewording
    expect game.app.draft.is_empty() or asked.draft == game.app.draft
  }

  _ = game.press(escape)
  _ = game.follow_hints()
}

test "the verdict fits beside the longest title" {
  var game = Game(Int.max_value())
  hints = game.follow_hints().size
  title = game.press("").lines()[0]
  expect title.contains(game.app.tide.title) and title.ends_with("✓ Solved with {hints} hints")
}
