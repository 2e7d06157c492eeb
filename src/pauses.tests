// Which pause a statement means, and where a missed one goes. Pauses in a rewording are tested in
// account_rewording.tests.
import random
import ./account {
  Step, account_with, check_revision, check_telling, draw_events, is_true_of, steps_of,
}
import ./game { Game, take_back }
import ./shorthand { account_of, after_telling, events_in }
import ./statement { Clause, Statement }
import ./story { Event }

// Pauses that have been told.

test "a pause at one place isn't taken for a pause at another" {
  expect after_telling(["fox paused", "fox ran to log then paused before vole paused"])
    == "f p at den, f r l, f p at log, v p at reeds"
}

test "a clause never means a pause that would have to change its place" {
  expect after_telling(["f r l then p then r o then p", "f p before f r o before f r d"])
    == "f r l, f p at log, f r o, f p at oak, f r d"
  expect after_telling(["f r l then r o then p", "f p before f r o"])
    == "f r l, f p at log, f r o, f p at oak"
  expect after_telling(["v w l then p", "v p then p before v w l"])
    == "v p at reeds, v p at reeds, v w l, v p at log"
  expect after_telling(["f w o then p then r l then r o", "f p after f r o"])
    == "f w o, f p at oak, f r l, f r o, f p at oak"
}

test "a pause can go between two like journeys, though there's one after the second" {
  expect after_telling(["f r l then r o then r l then p", "f r l before f p before f r l"])
    == "f r l, f p at log, f r o, f r l, f p at log"
}

test "two pauses at one place can be put either side of another animal" {
  expect after_telling(["h w p then f p then p", "f p before h w p before f p"])
    == "f p at den, h w p, f p at den"
}

test "Enter keeps both pauses, when it's given an order that's already true" {
  var game = Game(1)
  _ = game.press("fox ran to log then paused at log then ran to oak then paused at oak\r")
  screen = game.press("fox paused before fox ran to oak\r")
  expect screen.count("fox paused at log") == 1 and screen.count("fox paused at oak") == 1
  expect screen.contains("> What happened?")
}

test "a pause means the latest like it, even against a told order, unless it says where" {
  var game = Game(1)
  game.tell_each("d p then w s, v t n then d p, d p before o w s before v t n")
  expect game.initials() == "d p at oak, d w s, d p at stone, o w s, v t n"
  _ = game.press("{take_back}d p at oak before o w s before v t n\r")
  expect game.initials() == "d p at oak, d w s, o w s, v t n, d p at stone"
}

test "journeys that change order keep their pauses" {
  line = each("f r o before f r l", "f r o then p before f r l then p")
  expect after_telling(["f r l then p then r o then p", line])
    == "f r o, f p at oak, f r l, f p at log"
}

test "a journey that overtakes another doesn't drag along a pause from farther on" {
  events = events_in("o w l then w l then t s then p then w l")
  named = events_in("o w l then v p then o w l then p then w l")
  check_telling(events, Statement {
    clauses: named.map(event => Clause { event }),
    is_ordering: true,
  })
}

// Pauses that were missed.

test "a missed pause goes to the latest visit, though an earlier one would keep an overlap" {
  expect after_telling(["h w p", "f r r then w d", "f p at den before h w p"])
    == "f r r, f w d, f p at den, h w p"
}

test "a pause just before a missed journey goes back with it" {
  expect after_telling(["f r l", "fox paused then ran from den to oak"])
    == "f p at den, f r o, f r l"
}

test "a missed journey can follow a missed pause, though the animal comes back" {
  expect after_telling(["f r l then r d", "f p at den then r from log to oak"])
    == "f p at den, f r l, f r o, f r d"
}

test "a new journey makes way for a missed pause, unless it's told as what happened next" {
  expect after_telling(["f r l", "f r o before f p at log"]) == "f r o, f r l, f p at log"
  expect after_telling(["f r l", "f r o then p at log"]) fails :elsewhere(:fox, :oak, :log)
}

test "missed pauses are accepted though the animal comes back" {
  var game = Game(1)
  second = each("then paused at log", "before vole paused at log")
  game.tell_each("v r l then t r, vole paused at reeds {second}")
  expect game.initials() == "v p at reeds, v r l, v p at log, v t r"
}

test "missed pauses are refused if the animal never visits their places in that order" {
  var account = account_of(["v r l"])
  line = "v p at log {each("then", "before")} v p at reeds"
  expect account.tell(statement.parse(line)) fails :elsewhere(:vole, :log, :reeds)
}

fn journeys_in(events: [Event]) -> List<Step> {
  steps_of(events).filter(step => step.event.is_journey()).sorted_by(step => Int(step.event.animal))
}

test "missed pauses are accepted wherever the animals are, in the statement's order" (seed: Int) {
  var rng = random.new(seed)
  for _ in 0..30 {
    // The statement is true of a story, and the account is that story with some pauses left out.
    var events = List<Event>(), clauses = List<Clause>(), named = List<Size>()
    is_ordering = rng.chance(0.5)
    for step in steps_of(draw_events(edit rng, 3 + rng.below(8))) {
      if rng.chance(0.3) {
        clauses.push(Clause { event: Event { ..step.event, action: :paused }, start: step.start })
      }

      if rng.chance(0.2) and (is_ordering or named.is_empty()) {
        named.push(events.size)
        clauses.push(Clause {
          event: step.event,
          start: if rng.chance(0.5) { step.start } else { none },
        })
      }

      events.push(step.event)
    }

    if clauses.is_empty() { continue }
    typed = Statement { clauses, is_ordering }
    var account = account_with(events)
    if not named.is_empty() and (not is_ordering or rng.chance(0.5)) {
      _ = account.reword(named[rng.below(named.size)], typed)
    } else {
      _ = account.tell(typed)
    }

    expect is_true_of(clauses, account.events)
    expect journeys_in(account.events) == journeys_in(events)
  }
}

test "a missed stretch can be put in, whichever of its events says where it starts" {
  events = events_in("f w l then h w p then f w o then f w s")
  at = each(0, 2, 3)
  place = steps_of(events)[at].start.name
  link = each(" then ", " before ")
  lead = each("", "f p{link}", "f p{link}f p{link}", "f p{link}v p{link}")
  anchor = each("f p at {place}", "f r from {place} to reeds")
  typed = statement.parse("{lead}{anchor}{each("", "{link}f p", "{link}f r n")}")

  var account = account_with(events)
  last = account.tell(typed)
  check_revision(events, steps_of(events), typed, account.events, last)
  expected = events[..at] + typed.clauses.map(clause => clause.event) + events[at..]
  expect account.events.filter(event => event.animal == :fox)
    == expected.filter(event => event.animal == :fox)
}
