// Which journey a clause means, or where its new one goes. Pauses are tested in pauses.tests.
import ./game { Game, take_back }
import ./shorthand { after_telling, events_in }

test "before and after place an event within one animal's journey" {
  expect after_telling(["f r l then r o", "fox ran to oak before fox ran to log"]) == "f r o, f r l"
  line = each("fox paused after fox ran to log", "fox paused before fox ran to oak")
  expect after_telling(["f r l then r o", line]) == "f r l, f p at log, f r o"
}

test "from and at pick out one of two events that are alike" {
  expect after_telling(["f p then v p then f r l then p", "fox paused at log before v p"])
    == "f p at den, f r l, f p at log, v p at reeds"
  expect after_telling(["f r l then v p then f r o then r l", "f r from oak to log before v p"])
    == "f r l, f r o, f r l, v p at reeds"
}

test "a journey that was made twice isn't reordered, if one of the two is in order" {
  expect after_telling(["h w p", "f r l then r d then r o then r l", "f r l then r o before h w p"])
    == "f r l, f r d, f r o, h w p, f r l"
  expect after_telling(["f r l then r o then r l", "h w p", "f r l before h w p before f r l"])
    == "f r l, f r o, h w p, f r l"
}

test "a clause with no from doesn't take the journey that a later clause needs" {
  (first, line) = each(
    ("f r l then p then r o then r l then r d then r l", "f p then r l then r from den to log"),
    ("f r d then p then r o then r d then r d", "f p then r o then r d then r from den to den"),
  )
  var account = account_with(events_in(first))
  _ = account.tell(statement.parse("h w l before {line}"))
  expect account.events.filter(event => event.animal == :fox) == events_in(first)
}

test "from is judged once the clauses before it are in place" {
  expect after_telling(["f r o then r l then r o", "f r l before f r d before f r from den to oak"])
    == "f r o, f r l, f r d, f r o"
  expect after_telling([
    "f r o then r l then r o",
    "f p at log before f r d before f r from den to oak",
  ]) == "f r o, f r l, f p at log, f r d, f r o"

  var typed = statement.parse("f r from den to oak before p before r from oak to log")
  typed.clauses[1].start = none
  check_telling(events_in("f r l then p"), typed)
}

test "an event that says where it starts goes back to when the animal was last there" {
  expect after_telling(["fox ran to log then ran to oak", "fox paused at log"])
    == "f r l, f p at log, f r o"
  expect after_telling(["fox ran to oak", "fox ran from den to log then paused"])
    == "f r l, f p at log, f r o"
  expect after_telling(["fox ran to log then ran to den", "fox paused at den"])
    == "f r l, f r d, f p at den"
}

test "a new event goes straight after its animal's named one, and is refused if it goes nowhere" {
  var game = Game(1)
  game.tell_each("f r l, f r o, f r l before f r s")
  expect game.initials() == "f r l, f r s, f r o"
  _ = game.press("{take_back}f r l before f w o\r")
  expect game.message() == "The fox would already be at the oak."
}
