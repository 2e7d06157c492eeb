// A statement is worked in a clause at a time, which can reverse a told order that the statement as
// a whole doesn't contradict, or leave no room for a pause. This looks for other places for its
// events, once they're all known.
part of account

// `draft` is a revision of this account, with the statement's events in order.
fn Account.refit(self, edit draft: List<Entry>, statement: Statement) {
  claim is_permutation(draft, old draft)
  claim every deed: Deed { owed(draft, deed) == owed(old draft, deed) }
  claim if has_in_order(old draft, statement.clauses.size) {
    has_in_order(draft, statement.clauses.size)
  }

  claim if not statement.is_ordering
      and has_appended(old draft, @events, statement.clauses, statement.clauses.size) {
    draft == old draft
  }

  drafted_by_origin = positions_by_origin(draft)
  stranded = @stranded_animals(draft, statement)
  if stranded.is_empty() and not @orders.is_any_reversed(origin => drafted_by_origin[origin]) {
    return
  }

  ranks = @refitted_positions(draft, statement.clauses, stranded) else return
  var refitted = draft.sorted_by(entry => ranks[entry])
  for index in 0..statement.clauses.size { follow_earlier_clauses(edit refitted, @orders, index) }

  // If that gains nothing, the statement is a contradiction.
  drafted_by_entry = positions_by_entry(draft)
  saves_order =
    orders_among(refitted, @orders).is_any_reversed(at => drafted_by_entry[refitted[at]])
  saves_pause = @stranded_animals(refitted, statement).size < stranded.size
    and keeps_journeys_in_order(refitted)
  if saves_order or saves_pause { draft = refitted }
}

// Returns the animals that have a new or reworded pause away from where it's said to be. With no
// "before" or "after", new events are what happened next, so only a reworded pause can make way.
fn Account.stranded_animals(self, entries: [Entry], statement: Statement) -> List<Animal> {
  claim if not statement.is_ordering
      and entries.all(entry => entry.clause is none or entry.origin is none) {
    result.is_empty()
  }

  reworded = entries.first_where(entry => @can_change_visit(entry, statement.clauses))?.event
  var stranded = List<Animal>()
  for at, trail in trails_of(entries) {
    index = entries[at].clause else continue
    is_astray = entries[at].is_free_pause() and not statement.clauses[index].describes(trail)
    if is_astray and (statement.is_ordering or reworded == trail.event) {
      stranded.push_unique(trail.event.animal)
    }
  }

  stranded
}

// Whether this is a reworded pause that's to stay at its place, though not at any one visit to it.
fn Account.can_change_visit(self, entry: Entry, clauses: [Clause]) -> Bool {
  entry.is_free_pause()
    and entry.clause is some(index)
    and entry.origin is some(origin)
    and clauses[index].allows_start(story.whereabouts(@events[..origin], entry.event.animal))
}

fn keeps_journeys_in_order(entries: [Entry]) -> Bool {
  Animal.all.all(
    animal => entries
      .filter(entry => entry.event.is_journey_of(animal))
      .filter_map(entry => entry.origin)
      .is_sorted()
  )
}

fn positions_by_entry(entries: [Entry]) -> Map<Entry, Size> {
  Map.of_pairs(List.filled_by(entries.size, at => (entries[at], at)))
}

// Returns a position for each entry, by which each animal's own events are in their final order,
// though the animals are still as they were before the statement. It's none if no event is loose.
fn Account.refitted_positions(
  self,
  draft: [Entry],
  clauses: [Clause],
  stranded: [Animal],
) -> Map<Entry, Size>? {
  itineraries = @itineraries(draft, clauses, stranded)
  if itineraries.all(own => own.loose.is_empty()) { return none }

  drafted_by_origin = positions_by_origin(draft)
  told_before = @orders.links().map(link => Order {
    earlier: drafted_by_origin[link.earlier],
    later: drafted_by_origin[link.later],
  })

  told_now = told_orders.chain(List.filled_by(clauses.size, index => position_of(draft, index)))
  var fitted = itinerary.fit_all(itineraries, told_before + told_now)

  // A pause is accepted even if that contradicts what was told before.
  for animal in stranded {
    if fitted[Int(animal)] is none {
      fitted[Int(animal)] = itinerary.fit_all(itineraries, told_now)[Int(animal)]
    }
  }

  own_orders = Animal.all.map(animal => fitted[Int(animal)] else positions_of_animal(draft, animal))
  positions_by_entry(interleaved(draft, own_orders, told_before))
}

// Returns each animal's events. Those that the statement adds are loose. If it changes the animal's
// own order, so are those that it names, and the pauses that its journeys take along. So is a
// reworded pause that's in another's way.
fn Account.itineraries(
  self,
  draft: [Entry],
  clauses: [Clause],
  stranded: [Animal],
) -> List<Itinerary> {
  (acted_before, acted) = (story.trails(@events), trails_of(draft))
  Animal.all.map(animal => {
    positions = positions_of_animal(draft, animal)
    is_reordered = not positions.filter_map(at => draft[at].origin).is_sorted()
    var own = Itinerary { home: animal.home }, is_arrival_named = false
    for at in positions {
      entry = draft[at]
      starts = Place.all.filter(place => entry.may_start(place, acted[at], clauses, acted_before))
      leg = Leg { at, starts: Places.of(starts), destination: entry.event.destination() }
      (is_new, is_named) = (entry.origin is none, entry.clause is not none)
      if entry.event.is_journey() { is_arrival_named = is_named }
      makes_way = stranded.has(animal) and @can_change_visit(entry, clauses)
      if is_new or makes_way or (is_reordered and (is_named or is_arrival_named)) {
        own.loose.push(LooseLeg { leg, gap: own.fixed.size, is_new })
      } else {
        own.fixed.push(leg)
      }
    }

    own.fixed.sort_by(leg => draft[leg.at].origin else panic("it isn't new"))
    own
  })
}

fn positions_of_animal(entries: [Entry], animal: Animal) -> List<Size> {
  List.filled_by(entries.size, at => Size(at)).filter(at => entries[at].event.animal == animal)
}

// Whether starting here would break no "from" or "at", move no pause and leave no more journeys
// going nowhere.
fn Entry.may_start(
  self,
  place: Place,
  drafted: Trail,
  clauses: [Clause],
  acted_before: [Trail],
) -> Bool {
  said = if @clause is some(index) { clauses[index].start } else { none }
  if said is not none and said != place { return false }
  if @event.is_journey() {
    @event.destination() != place or @went_nowhere(acted_before)
  } else {
    @keeps_pause_in_place(place, said else drafted.start)
  }
}

// Whether this journey ended where it started even before the statement, as one can after a
// removal.
fn Entry.went_nowhere(self, acted_before: [Trail]) -> Bool {
  origin = @origin else return false
  acted_before[origin].event == @event and acted_before[origin].start == @event.destination()
}

// A new pause can be anywhere, and an old one stays at its place. One that a rewording has freed
// from its place has to be where it's `expected`.
fn Entry.keeps_pause_in_place(self, place: Place, expected: Place) -> Bool {
  @origin is none or place == (@place else expected)
}

// Returns the entries in these orders of each animal's own. Each stays where it was before the
// statement, or at the end if it's new, unless it has to come before one that was earlier.
fn interleaved(draft: [Entry], own_orders: [List<Size>], told_before: [Order]) -> List<Entry> {
  bounds = told_orders.graph_of(
    draft.size,
    told_before + own_orders.flat_map(own => told_orders.chain(own)),
  )
  var turns: List<Int> = List.filled_by(draft.size, at => at)
  turns.sort_by(at => draft[at].origin else draft.size)

  // An event is due at the first turn that it has to come before, or else at its own.
  // allow(slow-guard): the guard reads each turn once, as the search itself does.
  due = bounds.first_goal(turns)

  // Events that are due together go in the order of the bounds. Where those go round in a circle,
  // the animals take their turns as they do in the draft.
  ranks = topological_ranks(bounds)
  turns.sort_by(at => (due[at] else panic("it reaches itself"), ranks[at], at))

  // A turn goes to its animal's next event, so each keeps its own order even in a circle.
  var piles = own_orders.map(own => own.reversed())
  turns.map(at => draft[piles[Int(draft[at].event.animal)].pop() else panic("it has a turn")])
}

// Ranks each event below those that it leads to, except that the events of a circle share a rank.
fn topological_ranks(bounds: Graph) -> List<Int> {
  // A component's label is above those that it leads to, so the labels are turned round.
  circles = bounds.strongly_connected_components()
  circles.labels.map(label => circles.count - 1 - Int(label))
}
