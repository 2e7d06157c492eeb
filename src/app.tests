// Moving and removing events, taking changes back, and acting the account out.
import random
import ./game {
  Game, backspace, clear_line, ctrl_d, delete, escape, gather, home, key_choices, next_tide,
  previous_tide, replay, shift_delete, shift_down, shift_up, take_back, up, wheel_up,
}
import ./screen { check_glow }

test "Shift and an arrow move the selected event, and stop at the ends" {
  var game = Game(3)
  expect not game.press("f r r\rh w p\r{shift_down}").contains("Solved")
  expect game.press("{shift_up}{shift_up}").contains("Solved")
  expect not game.press(shift_down).contains("Solved")
}

test "an event that leaves a wrong print is marked, and Delete removes it" {
  var game = Game(1)
  marked =
    game.press("vole ran to log\rh w p\r").lines().filter(line => line.contains("✗")).join("")
  expect marked.contains("vole ran") and not marked.contains("heron walked")
  expect game.press("{up}x{delete}").contains("vole ran")
  expect game.press("{clear_line}{each(delete, "\x04")}").contains("Solved")
}

test "Delete that's held to clear the line removes no event, until another key is pressed" {
  var game = Game(7)
  _ = game.press("h w p\rf r l\rfox rna{home}{delete.repeat(12)}")
  expect game.app.draft == ""
  expect game.initials() == "h w p, f r l"
  _ = game.press("{up}{delete}")
  expect game.initials() == "f r l"
  _ = game.press(take_back)
  expect game.initials() == "h w p, f r l"
}

test "an event goes just when that's asked for, however the line was cleared" (seed: Int) {
  set_time_limit(120s)
  other_keys: List<Text> = [
    "x{home}",
    " {home}",
    "\t{home}",
    backspace,
    clear_line,
    escape,
    up,
    ctrl_d,
  ]
  inputs = other_keys + [shift_delete, wheel_up]
  var rng = random.new(seed), game = Game(1), has_erased = false
  _ = game.press("h p then f p then o p then d p then v p\r")
  for _ in 0..8 {
    keys = if rng.chance(0.5) { delete } else { inputs[rng.below(inputs.size)] }
    if other_keys.has(keys) { has_erased = false }
    for _ in 0..if keys == delete and rng.chance(0.3) { 14 } else { 1 } {
      (typed, count) = (game.app.draft.size, game.account().events.size)
      is_asked_for = typed == 0 and (keys == ctrl_d or (keys == delete and not has_erased))
      _ = game.press(keys)
      expect game.account().events.size
        == if is_asked_for and count > 0 { count - 1 } else { count }
      if keys == delete and game.app.draft.size < typed { has_erased = true }
    }
  }
}

test "each tide keeps its account while the player looks at others" {
  var game = Game(1)
  expect game.press("heron ran to log\r{next_tide}").contains("Nothing has happened yet.")
  screen = game.press("{previous_tide}{previous_tide}")
  expect screen.contains("Tide 1") and screen.contains("heron ran from nest to log")
}

// Taking changes back.

test "Ctrl-T goes back a change at a time, on this tide alone, and the verdict follows" {
  var game = Game(3)
  expect game.press("f r r\rh w p\rh w p before f r r\r").contains("Solved")
  expect not game.press(take_back).contains("Solved") and check_glow(game.frame()) == [:violet]
  expect game.initials() == "f r r, h w p"
  expect game.press("{next_tide}{take_back}").contains("Nothing to take back.")
  _ = game.press("{previous_tide}{take_back}")
  expect game.initials() == "f r r"
  expect not game.press(take_back).contains("Nothing to take back.") and game.initials() == ""
  expect game.press(take_back).contains("Nothing to take back.")
}

test "a refused statement isn't a change, and Ctrl-T leaves it and the cursor alone" {
  var game = Game(7)
  expect game.press("h w p\rf r l\rf r l\r").contains("would already be")
  expect not game.press("{home}{take_back}").contains("would already be")
  expect game.initials() == "h w p" and game.app.draft == "f r l"
  expect game.press("the ").contains("> the f r l")
}

test "an order that's taken back no longer holds, though telling it moved no event" {
  (keys, order) = each(("", "heron fox vole"), (take_back, "vole heron fox"))
  var game = Game(7)
  _ = game.press("f r o\rv w l\rh w s\rf r o before v w l\r{keys}h w s before f r o\r")
  expect game.account().events.map(event => event.animal.name).join(" ") == order
}

test "a statement or a rewording is a change, even if it tells nothing new" {
  var game = Game(7)
  _ = game.press("h w p before f r l\r{each("h w p before f r l", "\t")}\r{take_back}")
  expect game.initials() == "h w p, f r l"
}

test "a move or a removal that did nothing isn't a change" {
  var game = Game(7)
  _ = game.press("{delete}f p\rf p\r{shift_down}{shift_up}{shift_up}{take_back}")
  expect game.initials() == "f p at den"
  expect game.press("{take_back}{take_back}").contains("Nothing to take back.")
}

test "Ctrl-T ends a rewording, and then takes a change back" {
  var game = Game(7)
  _ = game.press("h w p\rf r l\r{each("", up)}\t{take_back}")
  expect game.app.draft == ""
  _ = game.press("v w d\r")
  expect game.initials() == "h w p, v w d"
}

test "an event is selected again when its move or its removal is taken back" {
  var game = Game(7)
  expect game.press("h w p\rf r l\r{each(shift_up, delete)}{take_back}\t").contains("> fox ran")
}

test "whatever is pressed, Ctrl-T agrees with a plain stack of accounts for each tide" (seed: Int) {
  set_time_limit(120s)
  lines = ["f p", "f r l", "h w p then f p", "v w d before h w p", "f r l before v w d", "zzz"]
  edits: List<Text> = [up, shift_up, shift_down, gather, delete, "\t", "\r", escape, clear_line]
  others = edits + [take_back, take_back, take_back, next_tide, previous_tide]
  var rng = random.new(seed), presses = List<Text>()
  for _ in 0..25 {
    if rng.chance(0.4) {
      presses.extend([clear_line, lines[rng.below(lines.size)], "\r"])
    } else {
      presses.push(others[rng.below(others.size)])
    }
  }

  var game = Game(1), stacks = Map<TideNumber, List<Account>>()
  for keys in presses + List.filled(12, "{take_back}") {
    before = game.app
    game.session.send_keys(keys)
    screen = game.tick()

    edit stack = stacks.get_or_insert(game.app.tide.number, [Account()])
    is_accepted = keys == "\r" and not before.draft.is_blank() and game.app.draft.is_empty()
    is_edited =
      [shift_up, shift_down, gather, delete].has(keys) and game.account() != before.progress.account
    if is_accepted or is_edited { stack.push(game.account()) }
    if keys == take_back {
      expect screen.contains("Nothing to take back.") == (stack.size == 1)
      expect game.app.draft == if before.is_rewording { "" } else { before.draft }
      if stack.size > 1 { _ = stack.pop() }
    }

    expect stack.last() == game.account()
  }

  _ = game.press("")
  expect game.app.my_mud() == story.act_out(game.account().events)
}

// The acting.

test "a statement is acted out a print at a time, from where the account changed" {
  var game = Game(3)
  _ = game.press("h w p\r")
  game.session.send_keys("f r r\r")
  expect game.frame().text().count("♣↙") == 4
  for prints in 1..=4 {
    screen = game.tick()
    expect screen.count("♣↙") == 4 + prints and screen.contains("Solved") == (prints == 4)
  }
}

test "Ctrl-R replays from smooth mud, and Enter skips to the end" {
  var game = Game(3)
  _ = game.press("h w p then f r r\r")
  game.session.send_keys(replay)
  expect game.frame().text().contains("16 unexplained")
  game.session.send_keys("\r")
  expect game.frame().text().contains("Solved") and game.app.tide.number == 3
}

test "an account that goes on too long isn't accepted as it passes through the truth" {
  var game = Game(1)
  game.session.send_keys("h w p then w l\r")
  for _ in 0..30 { expect not game.tick().contains("Solved") }
}

test "whatever is pressed, an event is selected, and the whole account gets acted out" (
  choices: List<u8>,
) {
  set_time_limit(480s)
  var game = Game(3)
  _ = game.press("v w l then d p\r")
  for choice in choices {
    // Keys also arrive in the middle of the acting.
    game.session.send_keys(key_choices[choice % key_choices.size])
    _ = game.tick()
    expect game.app.selected < max(game.account().events.size, 1)
  }

  _ = game.press("")
  expect game.app.my_mud() == story.act_out(game.account().events)
}
