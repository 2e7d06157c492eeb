// The terms and lemmas that prove what account.stet claims of a revision.
part of account

spec fn events_of(entries: [Entry]) -> [Event] { entries.map(entry => entry.event) }

// How many entries are this event, and have to end at this place.
spec fn owed(entries: [Entry], deed: Deed) -> Int {
  entries.count(entry => entry.event == deed.event and entry.place == deed.place)
}

spec fn keeps_places(entries: [Entry]) -> Bool {
  every at, entry in entries {
    if entry.place is some(place) {
      is_told_at(events_of(entries), at, Deed { event: entry.event, place })
    }
  }
}

proof fn all_that_is_owed_is_told(entries: [Entry], deed: Deed) {
  require keeps_places(entries)

  claim times_told(events_of(entries), deed) >= owed(entries, deed)
}
