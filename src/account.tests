fn account_of(lines: [Str]) -> Account {
  var account = Account()
  for line in lines { _ = account.tell(statement.parse(line)) }
  account
}

fn Account.words(self) -> Text { @events.map(event => event.words()).join("; ") }

fn after_telling(lines: [Str]) -> Text { account_of(lines).words() }

test "statements are acted out in the order that they're told" {
  expect after_telling(["fox ran to log", "heron paused after vole ran to oak"])
    == "fox ran to log; vole ran to oak; heron paused"
}

test "an event that says where it starts goes back to when the animal was last there" {
  expect after_telling(["fox ran to log then ran to oak", "fox paused at log"])
    == "fox ran to log; fox paused; fox ran to oak"
  expect after_telling(["fox ran to oak", "fox ran from den to log then paused"])
    == "fox ran to log; fox paused; fox ran to oak"
  expect after_telling(["fox ran to log then ran to den", "fox paused at den"])
    == "fox ran to log; fox ran to den; fox paused"
}

test "a statement that doesn't fit is refused whole" {
  var account = account_of(["fox ran to log"])
  expect account.tell(statement.parse("vole paused then fox walked to log")) fails :already_there(
    :fox, :log,
  )
  expect account.tell(statement.parse("fox ran from den to log")) fails :already_there(:fox, :log)
  expect account.tell(statement.parse("fox paused at oak")) fails :elsewhere(:fox, :log, :oak)
  expect account.words() == "fox ran to log"
}

test "a journey that a removal left going nowhere doesn't block other statements" {
  var account = account_of(["fox ran to log then ran to den"])
  account.remove(0)
  expect account.tell(statement.parse("vole paused")) == 1
  expect account.tell(statement.parse("fox walked to oak")) == 2
}
