// Reads what the player types, such as "heron walked to pool before fox ran to reeds".
import unicode
import ./animals { Animal, Gait }
import ./ground { Place }
import ./story { Event, Outing, Trail }

// `start` is where the player says that the animal was, as in "from den", "paused at pool" or "ran
// to pool then paused".
pub data Clause { event: Event, start: Place? = none }

pub fn Clause.allows_start(self, place: Place) -> Bool { @start is none or @start == place }

// Where the clause leaves its animal, if it says.
pub fn Clause.end(self) -> Place? { @event.destination() else @start }

pub fn Clause.fits(self, outing: Outing) -> Bool {
  @event == outing.event and @allows_start(outing.start)
}

pub fn Clause.describes(self, trail: Trail) -> Bool {
  @fits(Outing { event: trail.event, start: trail.start })
}

pub data Statement {
  // In the order in which they happened, which "after" makes different from the order of the words.
  clauses: List<Clause>,
  // Whether it has a "before" or an "after", and so may be about events that were already told.
  is_ordering: Bool,
}

pub type Unclear = expected(what: Text, found: Text?) | before_and_after

// A message is shown on one row of 80 columns, after a margin.
const message_columns = 79

pub fn Unclear.message(self) -> Text {
  match self {
    :expected(what, some(found)) => {
      (opening, closing) = ("Expected {what}, not \"", "\".")
      opening + unicode.truncate(found, message_columns - opening.size - closing.size) + closing
    }
    :expected(what, none) => "Go on, with {what}."
    :before_and_after => "Use \"before\" or \"after\" in one statement, but not both."
  }
}

// These aren't abbreviations of the verbs, but mean the same.
table standard_form(word: Str) -> Str {
  "walks"                                      => "walked"
  "trots"                                      => "trotted"
  "run" or "runs"                              => "ran"
  "pauses" or "stopped" or "stood" or "waited" => "paused"
  else                                         => word
}

const separators = ascii_set(" \t,.;!")
const verbs = "walked, trotted, ran or paused"

type Reader { words: List<Text>, at: Size = 0 }

fn Reader.new(line: Str) -> Reader {
  lowered = line.lower_ascii()
  words = lowered.split_in(separators).filter(word => word != "" and word != "the")
  Reader { words: words.map(word => "{standard_form(word)}") }
}

fn Reader.is_done(self) -> Bool { @at == @words.size }

// Takes the next word if it's exactly this one.
fn Reader.accept(edit self, word: Str) -> Bool {
  if @is_done() or @words[@at] != word { return false }
  @at += 1
  true
}

// Takes the next word if it's this name, or its first few letters.
fn Reader.accept_name(edit self, name: Str) -> Bool {
  if @is_done() or not name.starts_with(@words[@at]) { return false }
  @at += 1
  true
}

fn Reader.expected(self, what: Str) -> Unclear { :expected(what, @words.get(@at)) }

fn Reader.animal(edit self) -> Animal? {
  for animal in Animal.all {
    if @accept_name(animal.name) { return animal }
  }

  none
}

fn Reader.gait(edit self) -> Gait? {
  for gait in Gait.all {
    if @accept_name(gait.name) { return gait }
  }

  none
}

fn Reader.place(edit self) -> Place {
  for place in Place.all {
    if @accept_name(place.name) { return place }
  }

  fail @expected("a place that's marked on the mud")
}

// A clause that names no animal is about `subject`, which is that of the clause typed before it.
fn Reader.clause(edit self, edit subject: Animal?) -> Clause {
  named = @animal()
  animal = named else subject else fail @expected("an animal from the field guide")
  subject = animal
  if @accept_name("paused") {
    start = if @accept("at") or @accept("by") { some(@place()) } else { none }
    return Clause { event: Event { animal, action: :paused }, start }
  }

  gait = @gait() else fail @expected(if named is none { "an animal, {verbs}" } else { verbs })
  start = if @accept("from") { some(@place()) } else { none }
  _ = @accept("to")
  Clause { event: Event { animal, action: :went(gait, @place()) }, start }
}

// Reads clauses that are joined by "then", "and" or "and then".
fn Reader.sequence(edit self, edit subject: Animal?) -> List<Clause> {
  var clauses = List<Clause>()
  loop {
    clauses.push(@clause(edit subject))
    has_and = @accept("and")
    has_then = @accept("then")
    if not has_and and not has_then { return clauses }
  }
}

// In "fox ran to log then paused", the pause is at the log, as if it had said so.
fn place_pauses(edit clauses: List<Clause>) {
  var known = Map<Animal, Place>()
  for edit clause in clauses {
    animal = clause.event.animal
    if clause.event.action is :went(_, to) {
      known[animal] = to
    } else if clause.start is some(place) {
      known[animal] = place
    } else {
      clause.start = known.get(animal)
    }
  }
}

pub fn parse(line: Str) -> Statement {
  var reader = Reader(line), subject: Animal? = none
  if reader.words.has("before") and reader.words.has("after") { fail Unclear.before_and_after }
  link = if reader.words.has("after") { "after" } else { "before" }

  var sequences: List<List<Clause>> = [reader.sequence(edit subject)]
  while reader.accept(link) { sequences.push(reader.sequence(edit subject)) }
  if not reader.is_done() { fail reader.expected("then, before or after") }

  if link == "after" { sequences.reverse() }
  var clauses = sequences.flat_map(sequence => sequence)
  place_pauses(edit clauses)
  Statement { clauses, is_ordering: sequences.size > 1 }
}
