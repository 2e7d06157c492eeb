// What the screen shows.
import ./game { Game, escape, up }
import ./screen { Hue, cells_where, check_glow, hue, my_patch, riverbed }
import ./tides { TideNumber }

// The verdict.

test "the example statement solves its tide, and Enter goes on to the next" {
  var game = Game(3)
  expect game.press("\r").contains("Tide 3") and game.press("").contains("16 unexplained")
  expect game.press("heron walked to pool before fox ran to reeds\r").contains("✓ Solved")
  expect game.press("\r").contains("Tide 4")
}

test "the wrong order glows at the crossing until it's put right" {
  var game = Game(3)
  screen = game.press("fox ran to reeds\rheron walked to pool\r")
  expect screen.contains("1 wrong on top") and not screen.contains("Solved")
  expect screen.contains("Whose print lies on top?")
  expect game.press("fox ran to reeds after heron walked to pool\r")
    .contains("just how it happened")
}

test "the wrong animal on the right path isn't blamed on the order" {
  var game = Game(1)
  expect not game.press("otter walked to nest\r").contains("Nearly")
}

// Tries every order of the events in `rest` that keeps each animal's own as they are.
fn is_solved_in_some_order(real: Mud, done: [story.Event], rest: [story.Event]) -> Bool {
  if rest.is_empty() { return story.act_out(done) == real }
  for at, event in rest {
    if rest[..at].any(other => other.animal == event.animal) { continue }
    if is_solved_in_some_order(real, done + [event], rest[..at] + rest[at + 1..]) { return true }
  }

  false
}

test "I'm told that it's nearly right exactly if the animals' order is all that's wrong" {
  set_time_limit(120s)
  lines = ["h w p", "h w n", "h t p", "o w n", "f r r", "f p", "v r d"]
  var game = Game(each(1, 3))
  for _ in 0..3 {
    game.app.draft = each(lines)
    game.app.submit()
  }

  game.app.discard_draft()
  while game.app.is_acting() { game.app.step() }
  can_be_solved = is_solved_in_some_order(game.app.tide.real, [], game.account().events)
  expect game.press("").contains("Nearly") == (can_be_solved and not game.app.is_solved())
}

test "an account that isn't what happened is accepted if it leaves the same prints" {
  var game = Game(5)
  expect game.press("f r l then v w d then h w p\r").contains("it could have happened so")

  // The fox's first stride covers this pause.
  game = Game(3)
  expect game.press("fox paused\rh w p\rf r r\r").contains("it could have happened so")
}

// Statements and refusals.

test "capitals, punctuation, short names and the other words for a pause are understood" {
  var game = Game(1)
  game.tell_each(
    "Fox trots to the log; then waited by the log!, her wal poo and stood, vole stopped"
  )
  expect game.initials() == "f t l, f p at log, h w p, h p at pool, v p at reeds"
}

test "a statement that's refused says why, and stays to be corrected" {
  var game = Game(1)
  screen = game.press("heron walked to nest\r")
  expect screen.contains("The heron would already be at the nest.")
  expect screen.contains("> heron walked to nest") and screen.contains("Nothing has happened yet.")
  expect not game.press(escape).contains("already")
  expect game.press("heron flew\r").contains(`not "flew"`)
}

test "each kind of refusal fits the screen, and leaves the mud and the account as they were" {
  (keys, reason) = each(
    ("vole paused then otter swam", `Expected walked, trotted, ran or paused, not "swam".`),
    ("v p before o p after h p", `Use "before" or "after" in one statement, but not both.`),
    ("v p then o w s", "The otter would already be at the stone."),
    ("v p then o p at reeds", "By your account the otter is at the stone then, not the reeds."),
    ("{up}{up}\t after o r l", "That would move the otter's pause away from the pool."),
  )
  var game = Game(4)
  before = game.press("o p then p then w s\r")
  after = game.press("{keys}\r")
  expect game.message() == reason and after.lines()[..21] == before.lines()[..21]
}

test "a misspelt word is offered an animal as well as the gaits, if either could come next" {
  var game = Game(7)
  expect game.press("heron walked to pool before oter ran to reeds\r")
    .contains(`Expected an animal, walked, trotted, ran or paused, not "oter".`)
  _ = game.press(escape)
  expect game.press("fox ran to log then fox rna to oak\r")
    .contains(`Expected walked, trotted, ran or paused, not "rna".`)
}

test "a refusal fits the screen, and quotes as much of a long word as there's room for" {
  var game = Game(7)
  start = each("", "fox", "fox ran to", "fox paused", "fox paused then")
  word = each("x", "é", "狐").repeat(each(1, 19, 20, 21, 200))
  _ = game.press("\x1b[200~{start} {word}\x1b[201~\r")
  reason = game.message()

  // The margin takes one of the 80 columns, and a wide character may leave another spare.
  expect reason.ends_with(", not \"{word}\".")
    or (reason.ends_with(`…".`) and tui.display_width(reason) >= 78)
}

// The glow.

test "each kind of difference glows in its own color, all through the pulse" {
  var game = Game(6)
  _ = game.press("otter walked to stone\rvole walked to oak\rfox ran to pool\r")
  for _ in pulse {
    hues = check_glow(game.frame())
    expect Hue.all.all(kind => hues.has(kind))
    game.session.advance(pulse_beat)
  }
}

test "a wrong print glows as soon as it lands" {
  var game = Game(1)
  game.session.send_keys("v w l\r")
  _ = game.frame()
  _ = game.tick()
  prints = game.frame().runs().flat_map(row => row.filter(run => run.text.contains("∴→")))
  expect prints.map(run => hue(run.style)) == [some(:red)]
}

test "a right print is highlighted as it lands" {
  var game = Game(1)
  game.session.send_keys("h w p\r")
  _ = game.frame()
  _ = game.tick()
  expect game.frame().runs()[3].filter(run => run.style.reverse).map(run => run.text) == ["Ψ↘"]
}

test "just the cells that differ glow, in every frame of the acting" {
  var game = Game(each(3, 6, 20))
  truth = game.app.tide.events.map(event => event.words()).join(" then ")
  game.session.send_keys("{each(truth, "o w s then v w o then f r p then p")}\r")
  _ = game.frame()
  while game.app.is_acting() {
    _ = check_glow(game.frame())
    _ = game.tick()
  }
}

test "an event is marked in the color of its wrong print" {
  var game = Game(3)
  _ = game.press("fox ran to reeds\rheron walked to pool\rvole ran to log\r")
  marks = game.frame().runs().flat_map(row => row.filter(run => run.text.contains("✗")))
  expect marks.map(run => hue(run.style)) == [some(:violet), some(:red)]
}

test "on the screen, just the cells that look different glow, and it's solved if none do" (
  number: TideNumber,
  true_events: u8,
  guesses: List<story.Event>,
) {
  set_time_limit(120s)
  var game = Game(number)
  events = game.app.tide.events.first_items(true_events) + guesses.first_items(3)
  for event in events { _ = game.press("{event.words()}\r{escape}") }

  hues = check_glow(game.frame())
  expect game.press("").contains("Solved") == hues.is_empty()
}

// The lit trail.

fn is_lit(style: Style) -> Bool { style.reverse and not style.underline }

fn is_on_trail(style: Style) -> Bool { is_lit(style) or style.italic }

test "the selected trail is lit on my patch, and its cell that glows still does" {
  var game = Game(3)
  before = game.press("f r r\rh w p\r")
  expect game.press(up) == before
  frame = game.frame()
  expect cells_where(frame, my_patch, is_lit)
    == [Cell { column: 14, row: 1 }, Cell { column: 8, row: 6 }, Cell { column: 5, row: 9 }]
  expect cells_where(frame, my_patch, style => style.italic) == [Cell { column: 11, row: 4 }]
  expect check_glow(frame) == [:violet] and cells_where(frame, riverbed, is_on_trail).is_empty()
}

test "a cell of the trail is lit where a later print rightly covers it, and shows that print" {
  var game = Game(3)
  screen = game.press("v p\rh w p\rf r r\r{up}")
  expect cells_where(game.frame(), my_patch, is_lit).has(Cell { column: 11, row: 4 })
  expect screen.lines()[6].count("♣↙Ψ↘") == 2
}

test "no trail is lit during the acting, or once the tide is solved" {
  var game = Game(3)
  _ = game.press("h w p\r")
  game.session.send_keys("f r r\r")
  _ = game.frame()
  while game.app.is_acting() {
    // The footfall that has just landed is highlighted.
    expect cells_where(game.frame(), my_patch, is_on_trail)
      .all(cell => game.app.actor()?.cell == cell)
    _ = game.tick()
  }

  expect game.app.is_solved() and cells_where(game.frame(), my_patch, is_on_trail).is_empty()
}

test "just the cells that the selected event treads on are lit, and no glow is lost" (
  number: TideNumber,
  guesses: List<story.Event>,
) {
  set_time_limit(120s)
  var game = Game(number)
  for event in game.app.tide.events.first_items(3) + guesses.first_items(3) {
    _ = game.press("{event.words()}\r{escape}")
  }

  for _ in game.account().events {
    trail = story.trails(game.account().events)[game.app.selected]
    is_solved = check_glow(game.frame()).is_empty()
    expect cells_where(game.frame(), my_patch, is_on_trail) == ground.all_cells.filter(
      cell => not is_solved and trail.stamps.any(stamp => stamp.cell == cell)
    )
    _ = game.press(up)
  }
}

// The help, and fitting the window.

test "the line of keys fits the screen" {
  var game = Game(7)
  expect game.press("").lines()[23]
    == "? help ^G hint ↑↓ pick ⇧↑↓ move Tab reword Del remove ^T undo ^N/^P tide ^Q quit"
}

test "the help page shows Ctrl-T, Ctrl-G and Ctrl-O, and fits the screen down to its border" {
  var game = Game(7)
  screen = game.press("?")
  for words in ["Ctrl-T", "Ctrl-G", "Ctrl-O", "Press any key."] { expect screen.contains(words) }
  expect screen.lines()[0].starts_with("╭") and screen.lines()[23].starts_with("╰")
}

test "the help fits the screen, and the key that closes it isn't typed" {
  var game = Game(1)
  screen = game.press("her?")
  for line in help_text.lines() { expect screen.contains(line) }
  expect not game.press("x").contains("Press any key") and game.app.draft == "her"
  _ = game.press("?\x11")
  expect game.session.has_quit()
}

test "trying Ctrl-D on the help page doesn't remove the event behind it" {
  var game = Game(1)
  _ = game.press("h w p\r?\x04")
  expect game.account().events.size == 1
}

test "any key closes the help page and does nothing else, unless it's the terminal's own" {
  var game = Game(3)
  _ = game.press("h w p then f r l\r{each("", "fox ran")}")
  before = game.app
  named: List<tui.Key> = [:enter, :tab, :backspace, :delete, :escape, :up, :down, :page_up]
  for key in named + "abcdefghijklmnopqrstuvwxyz_?".char_list().map(char => tui.Key.char(char)) {
    for mods in [tui.Mods.plain, :shift, :alt, :ctrl] {
      if mods == :ctrl and key is :char('q' | 'c' | 'z' | 'l') { continue }
      game.session.send_keys("?")
      game.session.send_event(:key(key, mods))
      expect not game.frame().text().contains("Press any key") and game.app == before
    }
  }
}

test "each tide's title and tip fit the screen" {
  var game = Game(each(1..=7))
  screen = game.press("")
  expect screen.contains(game.app.tide.title) and screen.contains(game.app.tide.tip)
}

test "any two prints are told apart in words that fit the screen" {
  stances = ground.Heading.all.map(heading => mud.Stance.moving(heading)) + [mud.Stance.standing]
  prints = Animal.all.flat_map(animal => stances.map(stance => some(Print { animal, stance })))
  for real in prints + [none] {
    for mine in (prints + [none]).filter(print => print != real) {
      expect compare_prints(real, mine).size < 80
      expect compare_prints(real, mine) != compare_prints(mine, real)
    }
  }
}

test "a window that's too small says so, and the game is still there when it grows" {
  var game = Game(1)
  _ = game.press("heron wa")
  game.session.resize(each((79, 24), (80, 23)))
  expect game.press("").contains("needs a window of 80 by 24")
  game.session.resize((120, 40))
  expect game.press("lked to pool\r").contains("Solved")
}
