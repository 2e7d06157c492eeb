fn account_of(lines: [Str]) -> Account {
  var account = Account()
  for line in lines { _ = account.tell(statement.parse(line)) }
  account
}

fn Account.words(self) -> Text { @events.map(event => event.words()).join("; ") }

fn after_telling(lines: [Str]) -> Text { account_of(lines).words() }

test "statements are acted out in the order that they're told" {
  expect after_telling(["fox ran to log", "heron paused after vole ran to oak"])
    == "fox ran to log; vole ran to oak; heron paused"
}

test "an event that says where it starts goes back to when the animal was last there" {
  expect after_telling(["fox ran to log then ran to oak", "fox paused at log"])
    == "fox ran to log; fox paused; fox ran to oak"
  expect after_telling(["fox ran to oak", "fox ran from den to log then paused"])
    == "fox ran to log; fox paused; fox ran to oak"
  expect after_telling(["fox ran to log then ran to den", "fox paused at den"])
    == "fox ran to log; fox ran to den; fox paused"
}

test "a statement that doesn't fit is refused whole" {
  var account = account_of(["fox ran to log"])
  expect account.tell(statement.parse("vole paused then fox walked to log")) fails :already_there(
    :fox, :log,
  )
  expect account.tell(statement.parse("fox ran from den to log")) fails :already_there(:fox, :log)
  expect account.tell(statement.parse("fox paused at oak")) fails :elsewhere(:fox, :log, :oak)
  expect account.words() == "fox ran to log"
}

test "a journey that a removal left going nowhere doesn't block other statements" {
  var account = account_of(["fox ran to log then ran to den"])
  account.remove(0)
  expect account.tell(statement.parse("vole paused")) == 1
  expect account.tell(statement.parse("fox walked to oak")) == 2
}

test "before and after reorder events that were already told, and don't repeat them" {
  line = each("fox ran to reeds before heron walked to pool", "h w p after f r r")
  expect after_telling(["heron walked to pool", "fox ran to reeds", line, line])
    == "fox ran to reeds; heron walked to pool"
}

test "an event that moves earlier takes its animal's earlier events along" {
  expect after_telling(["heron walked to pool", "fox ran to log", "fox ran to oak before h w p"])
    == "fox ran to log; fox ran to oak; heron walked to pool"
}

test "settling one overlap leaves another as it was" {
  // The fox's trail lies on the heron's, and the vole's pause touches neither.
  expect after_telling(["h w p then f r r then v p then d w l", "d w l before h w p"])
    == "vole paused; deer walked to log; heron walked to pool; fox ran to reeds"
}

test "before and after place an event within one animal's journey" {
  expect after_telling(["f r l then r o", "fox ran to oak before fox ran to log"])
    == "fox ran to oak; fox ran to log"
  line = each("fox paused after fox ran to log", "fox paused before fox ran to oak")
  expect after_telling(["f r l then r o", line]) == "fox ran to log; fox paused; fox ran to oak"
}

test "a pause at one place isn't taken for a pause at another" {
  expect after_telling(["fox paused", "fox ran to log then paused before vole paused"])
    == "fox paused; fox ran to log; fox paused; vole paused"
}

test "a pause can't be reworded to be at a place where its animal isn't" {
  var account = account_of(["f r l then r o then p"])
  line = each("fox paused at log", "fox paused after fox ran to log")
  expect account.reword(2, statement.parse(line)) fails :elsewhere(:fox, :oak, :log)
}

test "an order that's already true changes nothing" {
  (told, line, last) = each(
    ("f r l then p at log then r o then p at oak", "fox paused before fox ran to oak", 2),
    ("f r l then r o then r l", "fox ran to log before fox ran to oak", 1),
    ("f r l then r d then r o then r l", "fox ran to oak after fox ran to log", 2),
    ("f p then h w p then f r r then p", "fox paused before heron walked to pool", 1),
    ("v p then f p then r l then p", "vole paused before fox paused", 3),
  )
  var account = account_of([told])
  expect account.tell(statement.parse(line)) == last
  expect account == account_of([told])
}

test "from and at pick out one of two events that are alike" {
  expect after_telling(["f p then v p then f r l then p", "fox paused at log before v p"])
    == "fox paused; fox ran to log; fox paused; vole paused"
  expect after_telling(["f r l then v p then f r o then r l", "f r from oak to log before v p"])
    == "fox ran to log; fox ran to oak; fox ran to log; vole paused"
}

fn is_in_order(some_events: [Event], events: [Event]) -> Bool {
  var found = 0
  for event in events {
    if some_events.get(found) == event { found += 1 }
  }

  found == some_events.size
}

type Mention = told(u8) | fresh(Event)

test "a statement's events end up in its order, and no event is lost or made up" (
  events: List<Event>,
  mentions: List<Mention>,
  is_ordering: Bool,
) {
  if events.is_empty() or mentions.is_empty() { return }
  named = mentions.map(mention => match mention {
    :told(at) => events[at % events.size]
    :fresh(event) => event
  })

  var account = Account { events }
  last = account.tell(Statement {
    clauses: named.map(event => Clause { event }),
    is_ordering,
  }) catch e {
    expect e is :already_there(_, _) and account.events == events
    return
  }

  expect is_in_order(named, account.events) and named.last() == account.events[last]
  for event in events + account.events {
    (had, said) = (events.count(other => other == event), named.count(other => other == event))
    expect had <= account.events.count(other => other == event) <= had + said
  }
}

test "putting one animal before another is never refused, and changes no trail" (
  events: List<Event>,
  one: u8,
  other: u8,
) {
  if events.is_empty() { return }
  named = [events[one % events.size], events[other % events.size]]
  if named[0].animal == named[1].animal { return }
  var account = Account { events }
  _ = account.tell(Statement { clauses: named.map(event => Clause { event }), is_ordering: true })
  expect is_in_order(named, account.events)
  expect story.trails(account.events).sorted_by(trail => Int(trail.event.animal))
    == story.trails(events).sorted_by(trail => Int(trail.event.animal))
}
