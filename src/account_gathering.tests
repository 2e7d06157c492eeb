// Gathering one animal's events.
import random
import ./game { Game, ask, clear_line, delete, down, gather, home, key_choices, take_back, up }
import ./shorthand { account_of, initials }

fn after_gathering(lines: [Str], selected: Size) -> Text {
  var account = account_of(lines)
  account.gather(selected)
  initials(account.events)
}

test "gathering brings an animal's events toward the selected one, from both sides" {
  expect after_gathering(["h w o", "v w s", "h p", "o w l", "f w p", "h w d"], 2)
    == "v w s, h w o, h p at oak, h w d, o w l, f w p"
}

test "a gathered event stops short of changing a print, and the rest close up behind it" {
  lines = ["v p", "h p", "v w o", "f p", "o w s", "h p", "v w l", "f p", "v p"]
  expect after_gathering(lines, 6)
    == "h p at nest, f p at den, v p at reeds, v w o, o w s, h p at nest, v w l, "
      + "v p at log, f p at den"
  expect after_gathering(lines, 0)
    == "v p at reeds, v w o, h p at nest, f p at den, o w s, v w l, "
      + "v p at log, h p at nest, f p at den"
}

test "a gathered event stops short of a told order, though no print would change" {
  lines = ["h p", "d p", "v p", "f p", "h w p"]
  expect after_gathering(lines + ["h p before v p"], 4)
    == "d p at oak, h p at nest, v p at reeds, f p at den, h w p"
  expect after_gathering(lines + ["h w p after v p"], 0)
    == "h p at nest, d p at oak, v p at reeds, h w p, f p at den"
  expect after_gathering(["h p then v p then h w p"], each(0, 2))
    == "h p at nest, v p at reeds, h w p"
}

test "a told order still holds after its events have been moved by gathering" {
  var account = account_of(["h p", "v p before f p", "h w p"])
  account.gather(0)
  _ = account.tell(statement.parse("d p before v p"))
  expect initials(account.events) == "h p at nest, h w p, d p at oak, v p at reeds, f p at den"
}

// Swaps the event at this position with the next, if they're different animals' and that changes no
// print and reverses no told order.
fn Account.swap_if_harmless(edit self, at: Size) -> Bool {
  var swapped = self
  swapped.swap(at, at + 1)
  is_harmless = @events[at].animal != @events[at + 1].animal
    and story.act_out(swapped.events) == story.act_out(@events)
    and not @orders.links().has(Order { earlier: at, later: at + 1 })
  if is_harmless { self = swapped }
  is_harmless
}

// Moves the animal's events a row at a time, until none can get any closer.
fn Account.gather_slowly(edit self, selected: Size) {
  animal = @events[selected].animal
  var has_moved = true
  while has_moved {
    has_moved = false
    for at in 0..@events.size - 1 {
      mover = if at < selected { at } else { at + 1 }
      if @events[mover].animal == animal and @swap_if_harmless(at) { has_moved = true }
    }
  }
}

test "gathering agrees with moving the events a row at a time" (seed: Int) {
  set_time_limit(120s)
  var rng = random.new(seed), events = List<Event>(), orders = Orders()
  (cast, places) = (rng.sample(Animal.all, 2 + rng.below(3)), rng.sample(Place.all, 4))
  for later in 0..1 + rng.below(12) {
    journey = story.Action.went(animals.Gait.all[rng.below(3)], places[rng.below(4)])
    action: story.Action = if rng.chance(0.3) { :paused } else { journey }
    events.push(Event { animal: cast[rng.below(cast.size)], action })
    if later > 0 and rng.chance(0.2) { orders.add([rng.below(later), later]) }
  }

  for selected, event in events {
    var fast = Account { events, orders }, slow = Account { events, orders }
    fast.gather(selected)
    slow.gather_slowly(selected)
    expect fast == slow

    runs = slow.events.chunks_by(other => other.animal).count(run => run[0].animal == event.animal)
    expect fast.is_together(event.animal) == (runs == 1)
  }
}

// Gathering as the player meets it, by Ctrl-O.

test "Ctrl-O gathers an animal's events as one change, and a second press moves nothing" {
  var game = Game(1)
  _ = game.press(gather)
  expect game.message() == "Nothing to gather."
  game.tell_each("h w p, v w s, h w l")
  _ = game.press("{up}{up}")
  for _ in 0..2 {
    _ = game.press(gather)
    expect game.initials() == "h w p, h w l, v w s" and game.app.selected == 0
    expect game.message() == "The heron's events are together."
  }

  _ = game.press(take_back)
  expect game.initials() == "h w p, v w s, h w l"
}

test "Ctrl-O gathers from both sides, and changes no print" {
  var game = Game(1)
  game.tell_each("h w o, v w s, h p, o w l, f w p, h w d")
  before = game.press(up.repeat(3)).lines()[..14].join("\n")
  screen = game.press(gather)
  expect game.initials() == "v w s, h w o, h p at oak, h w d, o w l, f w p"
  expect game.selection() == "heron paused at oak" and screen.starts_with(before)
  expect screen.contains(" 13 unexplained ") and screen.contains(" 22 extra")
}

test "a gathering that moves nothing says so, and isn't a change" {
  var game = Game(6)
  game.tell_each("v w o, o w s, v w l")
  expect game.press(gather).contains("✓ Solved") and game.initials() == "v w o, o w s, v w l"
  expect game.message() == "The vole's events are as close as they can get."
  _ = game.press(take_back)
  expect game.initials() == "v w o, o w s"
}

test "Ctrl-O closes the rest up behind an event that stops short" {
  var game = Game(6)
  game.tell_each("v w o, o w s, f p, v w l, h p, v p")
  _ = game.press("{up.repeat(5)}{gather}")
  expect game.initials() == "v w o, o w s, v w l, v p at log, f p at den, h p at nest"
  expect game.message() == "The vole's events are as close as they can get."
}

test "Ctrl-O passes a crossing only if a later print covers it" {
  var game = Game(1)
  game.tell_each("h p, f r r, h w p, v w d")
  _ = game.press("{up.repeat(3)}{gather}")
  expect game.initials() == "h p at nest, h w p, f r r, v w d"

  game = Game(1)
  game.tell_each("h p, f r r, h w p")
  _ = game.press("{up.repeat(2)}{gather}")
  expect game.initials() == "h p at nest, f r r, h w p"
}

test "a solved tide stays solved through a gathering, with the same event in sight" {
  var game = Game(20)
  game.tell_each("v t s, h w l, v t p, d t r, d w p, f w r, h t o, d t n, h w d, h p, h r s")
  expect game.press(up.repeat(3)).contains("✓ Solved")
  game.session.send_keys(gather)
  screen = game.frame().text()
  expect screen.contains("✓ Solved") and not game.app.is_acting()
  expect game.initials()
    == "v t s, h w l, v t p, f w r, h t o, d t r, d w p, d t n, h w d, h p at den, h r s"
  expect game.message() == "The deer's events are together."
  expect game.selection() == "deer trotted from pool to nest" and screen.contains(game.selection())
}

test "a gathering ends a hint, and leaves what's typed and the cursor alone" {
  var game = Game(1)
  game.tell_each("h w p, v w s, h w l")
  _ = game.press(ask)
  expect game.marked() is not none and game.selection() == "heron walked from pool to log"
  expect game.press("fox w{gather}").contains("> fox w")
  expect game.initials() == "v w s, h w p, h w l" and game.marked() is none
  expect game.press("{home}{gather}the ").contains("> the fox w")
}

test "a gathering that moves nothing keeps a hint's mark, and its step is still to come" {
  var game = Game(1)
  _ = game.press("h w p\rf r l\r{ask}")
  cell = game.marked()
  _ = game.press(gather)
  expect cell is not none and game.marked() == cell
  expect game.message() == "The fox's events are together."
  expect game.press(ask).contains("Delete removes it.")
  expect game.press(delete).contains("✓ Solved with 1 hint")
}

test "a rewording carries on through a gathering" {
  var game = Game(1)
  game.tell_each("h w p, v w s, h w l")
  expect game.press("\t{gather}").contains("> heron walked to log")
  _ = game.press("{clear_line}heron ran to log\r")
  expect game.initials() == "v w s, h w p, h r l"
}

test "Ctrl-O skips the acting, whether or not anything moves" {
  var game = Game(1)
  game.session.send_keys("h w p\r{each("", "v w s\r")}h w l\r{gather}")
  expect game.message() == "The heron's events are together." and not game.app.is_acting()
}

test "Ctrl-O keeps an order that I've told, until I take it back" {
  var game = Game(1)
  game.tell_each("h w p, v w s, h w l, h w p before v w s")
  _ = game.press("{down}{gather}")
  expect game.initials() == "h w p, v w s, h w l"
  expect game.message() == "The heron's events are as close as they can get."
  _ = game.press("{take_back}{gather}")
  expect game.initials() == "v w s, h w p, h w l"
}

test "a gathering's message goes just when a refusal's reason would" {
  keys = each(key_choices.filter(choice => choice != gather) + ["?x", "d p\r"])
  var gathered = Game(3), refused = Game(3)
  _ = gathered.press("h w p\rv p\r{gather}")
  _ = refused.press("h w p\rv p\rzzz\r{clear_line}")
  expect gathered.press(keys).contains("together") == refused.press(keys).contains("zzz")
}
