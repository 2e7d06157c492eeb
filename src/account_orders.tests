// Putting a statement's events in order, and what becomes of the others.
import random
import ./game { Game, gather, shift_up, take_back, up }
import ./mud { Mud }
import ./shorthand { account_of, after_telling, events_in }

// Events that the statement doesn't name, and their overlaps.

test "an event that moves earlier takes its animal's earlier events along" {
  expect after_telling(["heron walked to pool", "fox ran to log", "fox ran to oak before h w p"])
    == "f r l, f r o, h w p"
}

test "a statement doesn't rearrange the journeys that it doesn't name" {
  var game = Game(1)
  game.tell_each("f r l then r o then r d, fox ran to den before fox ran to log")
  expect game.message() == "The fox would already be at the den."
  expect game.initials() == "f r l, f r o, f r d"
}

test "settling one overlap leaves another as it was" {
  // The fox's trail lies on the heron's, and the vole's pause touches neither.
  expect after_telling(["h w p then f r r then v p then d w l", "d w l before h w p"])
    == "v p at reeds, d w l, h w p, f r r"
}

test "an overlap that's been covered doesn't count for more than one that shows" {
  // The heron's trail lies on the otter's. The otter crossed the deer's, but that's hidden.
  account = account_of(["d w s", "o w n", "h w p", "o w d", "h w p before d w s"])
  expect is_in_order(events_in("o w n then h w p then d w s"), account.events)
}

// Every order of these events that keeps each animal's own as they are.
fn interleavings(events: [Event]) -> List<List<Event>> {
  if events.is_empty() { return [[]] }
  var orders = List<List<Event>>()
  for at, event in events {
    if events[..at].any(other => other.animal == event.animal) { continue }
    for rest in interleavings(events[..at] + events[at + 1..]) { orders.push([event] + rest) }
  }

  orders
}

fn shows_the_same(events: [Event], before: Mud, cells: [Cell]) -> Bool {
  after = story.act_out(events)
  cells.all(cell => after.at(cell) == before.at(cell))
}

test "putting one animal before another changes no other overlap, if any order can" (seed: Int) {
  set_time_limit(120s)
  var rng = random.new(seed)
  events = draw_walks(edit rng, 5)
  (acted, before) = (story.trails(events), story.act_out(events))
  for (early, late) in [(0, 2), (0, 3), (0, 4), (1, 3), (1, 4)] {
    if events[early].animal == events[late].animal { continue }
    named = [events[late], events[early]]
    others = before.prints.keys().filter(
      cell => not [early, late].all(at => acted[at].stamps.any(stamp => stamp.cell == cell))
    )

    var account = account_with(events)
    account.tell_order(named)
    if shows_the_same(account.events, before, others) { continue }
    expect not interleavings(events)
      .any(order => is_in_order(named, order) and shows_the_same(order, before, others))
  }
}

test "a new animal that's put before another changes only the cells that it treads on" (seed: Int) {
  var rng = random.new(seed)
  walks = draw_walks(edit rng, 7)
  events = walks.filter(event => event.animal != walks[0].animal)
  own_prints = story.act_out([walks[0]])
  others = ground.all_cells.filter(cell => own_prints.at(cell) is none)
  for event in events {
    var account = account_with(events)
    account.tell_order([walks[0], event])
    expect shows_the_same(account.events, story.act_out(events), others)
  }
}

// Orders that were told before.

test "an order that's been told outlasts another that agrees with it" {
  expect after_telling(["h w p before f r l", "v w d before h w p"]) == "v w d, h w p, f r l"
}

test "an order between two of an animal's journeys can run through another animal" {
  expect after_telling(["f r l then h w p then f r d then r o", "f r o before f r l"])
    == "h w p, f r o, f r l, f r d"
  expect after_telling(["f r l", "f r s before h w p before f r o", "f r o before f r l"])
    == "f r s, h w p, f r o, f r l"
}

test "an order outlasts the moving, removing and rewording of events" {
  var account = account_of(["d p", "h w p {each("before", "then")} o p then f r l"])
  match each(0..5) {
    0 => account.swap(0, 1)
    1 => account.remove(0)
    2 => account.remove(2)
    3 => _ = account.reword(3, statement.parse("f p"))
    else => _ = account.tell(statement.parse("h p at nest"))
  }

  _ = account.tell(statement.parse("v w d before h w p"))
  expect account.events.last()?.animal == :fox
}

test "reversing one order of a statement leaves its other pairs in order" {
  var game = Game(1)
  _ = game.press("h w p before v p before f r l\r{each("{up}{shift_up}", "v p before h w p\r")}")
  expect game.initials() == "v p at reeds, h w p, f r l"
  _ = game.press("d p before h w p\r")
  expect game.initials() == "v p at reeds, d p at oak, h w p, f r l"

  _ = game.press("{take_back}h p\r{gather}")
  expect game.initials() == "v p at reeds, h w p, f r l, h p at pool"
  expect game.message() == "The heron's events are as close as they can get."
}

test "an event that passes leaves behind what its own statement put after the one that waits" {
  contradiction = ["d p", "v p before d p before h p"]
  expect after_telling(["h p before v p before f p"] + contradiction)
    == "v p at reeds, d p at oak, h p at nest, f p at den"

  // Separate statements don't tell the order of the heron and the fox.
  expect after_telling(["h p before v p", "v p before f p"] + contradiction)
    == "v p at reeds, f p at den, d p at oak, h p at nest"
}

test "an order between animals is given up only if no order could keep them all" (seed: Int) {
  set_time_limit(120s)
  var rng = random.new(seed)
  walks = draw_walks(edit rng, 5)
  var account = account_with(walks[..rng.below(6)]), standing = List<List<Event>>()
  for _ in 0..8 {
    named = rng.sample(walks, 2)
    account.tell_order(named)
    standing.push(named)
    if standing.all(pair => is_in_order(pair, account.events)) { continue }
    expect not interleavings(account.events)
      .any(order => standing.all(pair => is_in_order(pair, order)))
    standing.retain(pair => is_in_order(pair, account.events))
  }
}

test "true statements about one animal all stay true, in whatever order they come" (seed: Int) {
  var rng = random.new(seed)
  truth = events_in("f r l then r o then r s then r n then r p then r r")
  var account = account_with(rng.sample(truth, rng.below(7))), said = List<List<Event>>()
  for _ in 0..6 {
    named = rng.sample(truth, 2 + rng.below(2)).sorted_by(event => truth.find(event) else 0)
    account.tell_order(named)
    said.push(named)
    expect said.all(events => is_in_order(events, account.events))
  }
}

test "every pair of a statement's events stays in order until it's contradicted" (seed: Int) {
  set_time_limit(120s)
  var rng = random.new(seed)
  var player = Player { account: account_with(draw_walks(edit rng, 7)) }
  for _ in 0..30 {
    (events, at) = (player.account.events, rng.below(player.account.events.size - 1))
    match rng.below(12) {
      0..=2 => {
        named = draw_agreeing(edit rng, events, 2 + rng.below(3))
        player.account.tell_order(named)
        player.told_pairs.extend(pairs_in(named))
        chains = player.told_pairs + own_pairs(events)
        expect player.take_reversed().all(pair => is_contradicted(pair, chains))
      }
      3..=7 => {
        player.account.swap(at, at + 1)
        expect player.take_reversed().all(pair => pair == (events[at], events[at + 1]))
      }
      8 if events.size > 4 => player.account.remove(at)
      else => player.account.gather(at)
    }

    expect player.take_reversed() == []
  }
}
