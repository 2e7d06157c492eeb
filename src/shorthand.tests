// Lets tests write an account as a player would type it, and spell the one that they expect.
import ./account { Account }
import ./statement
import ./story { Event }

// Tells each line as a statement of its own.
pub fn account_of(lines: [Str]) -> Account {
  var account = Account()
  for line in lines { _ = account.tell(statement.parse(line)) }
  account
}

pub fn events_in(line: Str) -> List<Event> {
  typed = statement.parse(line) catch _ { panic("the line can be read") }
  typed.clauses.map(clause => clause.event)
}

// Spells events by their initials, with the place of each pause, as in "f r l, f p at log".
pub fn initials(events: [Event]) -> Text {
  story.trails(events)
    .map(trail => match trail.event.action {
      :went(gait, to) => "{trail.event.animal.name[..1]} {gait.name[..1]} {to.name[..1]}"
      :paused => "{trail.event.animal.name[..1]} p at {trail.start.name}"
    })
    .join(", ")
}

pub fn after_telling(lines: [Str]) -> Text { initials(account_of(lines).events) }

// Tells `first`, and then rewords its event at this position.
pub fn after_rewording(first: Str, at: Size, line: Str) -> Text {
  var account = account_of([first])
  _ = account.reword(at, statement.parse(line))
  initials(account.events)
}
