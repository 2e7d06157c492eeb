// Rewording an event.
import random
import ./game {
  Game, clear_line, delete, down, escape, next_tide, previous_tide, shift_up, take_back, up,
}
import ./shorthand { account_of, after_rewording, events_in, initials }

// Beginning and ending a rewording.

test "Tab rewords an event where it stands, and Esc leaves it" {
  var game = Game(3)
  expect game.press("h t p\rf r r\r{up}\t").contains("> heron trotted to pool")
  expect game.press("{clear_line}h w p{escape}").contains("heron trotted from nest to pool")
  expect game.press("\t{down}{clear_line}h w p\r").contains("just how it happened")
}

test "rewording can add a before or an after" {
  var game = Game(3)
  expect game.press("f r r\rh w p\r\t before fox ran to reeds\r").contains("just how it happened")
}

test "going to another tide clears the line and ends a rewording" {
  var game = Game(7)
  _ = game.press("f r l\r{next_tide}h w p\r\t{previous_tide}")
  expect game.app.draft == ""
  _ = game.press("v w d\r")
  expect game.initials() == "f r l, v w d"
  _ = game.press(next_tide)
  expect game.initials() == "h w p"
}

test "removing an event ends its rewording" {
  var game = Game(7)
  _ = game.press("f r l\rh w p\r\t{clear_line}{delete}v w d\r")
  expect game.initials() == "f r l, v w d"
}

test "a rewording goes along with its event when that's moved" {
  var game = Game(7)
  _ = game.press("f r l\rh w p\r\t{shift_up}{clear_line}v w d\r")
  expect game.initials() == "v w d, f r l"
}

test "Enter on an empty rewording stays on a solved tide, and there's no tide before the first" {
  var game = Game(1)
  expect game.press("h w p\r").contains("✓ Solved")
  expect game.press("\t{clear_line}\r").contains("✓ Solved")
  expect game.app.tide.number == 1 and not game.app.is_rewording
  _ = game.press(take_back)
  expect game.initials() == ""
  expect game.press("fox w{previous_tide}").contains("> fox w") and game.app.tide.number == 1
}

// What replaces the selected event.

test "any journey can be reworded to another gait, and nothing else changes" (
  events: List<Event>,
  gait: animals.Gait,
) {
  for at, step in steps_of(events) {
    if step.start == step.end { continue }
    event = Event { ..step.event, action: :went(gait, step.end) }
    typed = Statement { clauses: [Clause { event, start: step.start }], is_ordering: false }
    var account = account_with(events)
    expect account.reword(at, typed) == at
    expect account.events == events[..at] + [event] + events[at + 1..]
  }
}

test "a rewording that would leave the next journey going nowhere is refused" {
  line = each("f w o", "f w o before h p")
  expect after_rewording("f r l then r o then h p", 0, line) fails :already_there(:fox, :oak)
}

test "rewording with an after doesn't repeat the event that it comes after" {
  expect after_rewording("f r l then r d then w o", 2, "fox ran to oak after fox ran to log")
    == "f r l, f r d, f r o"
  expect after_rewording("h w p then v w d", 1, "f r r after h w p") == "h w p, f r r"
}

test "rewording can change a gait so that a journey is like an earlier one" {
  expect after_rewording("f r l then r o then w l", 2, "f r l before h w p")
    == "f r l, f r o, f r l, h w p"
}

test "of two like clauses in a rewording, the one that can mean no other event replaces it" {
  expect after_rewording(
    "f r o then r l then r o",
    2,
    "f p at den before r o before r from log to oak",
  ) == "f p at den, f r o, f r l, f r o"
}

test "in a rewording, a clause with from isn't about a journey that starts somewhere else" {
  var game = Game(7)
  _ = game.press("f r l then r o then w s\rh w p\r{up}\t{clear_line}")
  _ = game.press("fox ran from oak to log before heron walked to den\r")
  expect game.initials() == "f r l, f r o, f r l, h w p, h w d"
}

test "a rewording is refused if it names another event just like the selected one" {
  var game = Game(1)
  _ = game.press("f r l then r o then r l\r\t{clear_line}")
  _ = game.press("fox walked to log after fox ran from den to log\r")
  expect game.message() == "By your account the fox is at the oak then, not the den."
  _ = game.press("{clear_line}fox walked to log\r")
  expect game.initials() == "f r l, f r o, f w l"
}

// Orders that are already true.

test "adding a true before or after to a rewording makes no difference to it" {
  events = events_in("f r l then h w p then f w o then v t d then f r s")
  (at, other) = (each(0..events.size), each(0..events.size))
  if at == other { return }
  for event in events_in("f r o then f t r then h w o then h r p then v t n then d r l") {
    var replaced = copy events
    replaced[at] = event
    (first, second) = (replaced[min(at, other)].words(), replaced[max(at, other)].words())
    for line in ["{first} before {second}", "{second} after {first}"] {
      var account = account_with(events)
      _ = account.reword(at, statement.parse(line)) catch _ {
        expect steps_of(replaced).any(step => step.start == step.end)
        continue
      }

      expect account.events == replaced
    }
  }
}

test "a true order moves nothing in a rewording, however many events are alike" (seed: Int) {
  var rng = random.new(seed)
  for _ in 0..30 {
    events = draw_events(edit rng, 4 + rng.below(6))
    named: List<Size> = rng.sample(List.filled_by(events.size, at => at), 2 + rng.below(3))
    (at, steps) = (named[0], steps_of(events))
    var expected = copy events
    if steps[at].start != steps[at].end
        and rng.chance(0.3)
        and named[1..].all(other => events[other] != events[at]) {
      expected[at].action = :went(:trotted, steps[at].end)
    }

    clauses = named.sorted().map(other => Clause {
      event: expected[other],
      start: if rng.chance(0.3) { steps[other].start } else { none },
    })

    var account = account_with(events)
    _ = account.reword(at, Statement { clauses, is_ordering: true })
    expect account.events == expected
    links = account.orders.links()
    expect links.map(link => expected[link.later]) == clauses[1..].map(clause => clause.event)
    expect links.any(link => link.earlier == at or link.later == at)
  }
}

test "adding a true order to a rewording moves nothing, and is one change" {
  var game = Game(232)
  solution =
    "d p at oak, d w s, v t n, h r p, d w p, d p at pool, f p at den, o t d, f r l, h w r, f r o"
  game.tell_each(solution)
  solved = game.account()
  expect game.press("{up.repeat(8)}\t after deer paused\r").contains("✓ Solved")
  expect game.initials() == solution and game.account() != solved
  _ = game.press(take_back)
  expect game.account() == solved
}

test "adding a true order to a rewording makes up no pause" {
  var game = Game(1)
  _ = game.press("f r o then r d then p then r o\r\t after fox paused at den\r")
  expect game.initials() == "f r o, f r d, f p at den, f r o" and game.app.notice is none
}

// Pauses.

test "rewording a journey takes its pause along only if it ends somewhere else" {
  expect after_rewording("f r l then p", 0, "f r o") == "f r o, f p at oak"
  expect after_rewording("f r l then p", 0, "f r l then r o") == "f r l, f p at log, f r o"
  expect after_rewording("f r l then p", 0, "f w o then w l") == "f w o, f w l, f p at log"
}

test "rewording a pause can move it, but no other" {
  expect after_rewording("f r l then r o then p", 2, "f p before f r o")
    == "f r l, f p at log, f r o"
  var account = account_of(["f p then p"])
  expect account.reword(0, statement.parse("f r l then p")) fails :moves_pause(:fox, :den)
}

test "a pause can't be reworded to be at a place where its animal isn't" {
  var account = account_of(["f r l then r o then p"])
  line = each("fox paused at log", "fox paused after fox ran to log")
  expect account.reword(2, statement.parse(line)) fails :elsewhere(:fox, :oak, :log)
}

test "a reworded pause is where its statement last left the animal, unless it says where" {
  var game = Game(1)
  _ = game.press("f r l then r o then p\r\t after fox ran to log\r")
  expect game.message() == "By your account the fox is at the oak then, not the log."
  _ = game.press("{clear_line}fox paused at oak after fox ran to log\r")
  expect game.app.draft == "" and game.initials() == "f r l, f r o, f p at oak"
}

test "a rewording can add a missed pause on either side of the selected one" {
  line = "f p at den {each("then", "before")} p at log {each("then", "before")} p at den"
  expect after_rewording("f r l then p then r d", 1, line)
    == "f p at den, f r l, f p at log, f r d, f p at den"
}

test "a rewording can add a missed pause though the animal comes back" {
  var game = Game(1)
  _ = game.press("f r r then r d\r\t after fox paused at den\r")
  expect game.initials() == "f p at den, f r r, f r d"
}

test "a missed pause isn't held to a journey that's only like the reworded one" {
  var account = account_with(events_in("f r l then r l then r d then p then r o then r l"))
  line = "f p at den then r from den to log then p at den then p before r l"
  _ = account.reword(5, statement.parse(line))
  expect initials(account.events)
    == "f p at den, f r l, f r l, f r d, f p at den, f p at den, f r o, f r l"
}

test "a reworded pause goes to another visit to its place, to make way for a missed one" {
  link = each("then", "before")
  expect after_rewording("f r l then r d then p", 2, "f p {each("", "at den ")}{link} f p at log")
    == "f p at den, f r l, f p at log, f r d"
  expect after_rewording("f p then r l then r d", 0, "f p at log {link} f p at den")
    == "f r l, f p at log, f r d, f p at den"
}

test "a rewording can put a journey after a pause at a place that's only reached later" {
  var account = account_of(["f w s", "f r o then p"])
  _ = account.reword(0, statement.parse("f w s after f p at oak"))
  expect initials(account.events) == "f r o, f p at oak, f w s"
}

test "journeys aren't reordered to make way for a pause" {
  expect after_rewording(
    "f p then r l then r d then r o",
    0,
    "f p at den after f r o",
  ) fails :elsewhere(:fox, :oak, :den)
}
