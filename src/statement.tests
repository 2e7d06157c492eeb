fn read_back(line: Str) -> Text {
  parse(line).clauses.map(clause => clause.event.words()).join("; ")
}

fn complaint(line: Str) -> Text? {
  _ = parse(line) catch e { return e.message() }
  none
}

test "before and after give the order in which things happened" {
  line = each(
    "heron walked to pool before fox ran to reeds",
    "fox ran to reeds after heron walked to pool",
    "The Heron walks to the pool, before the fox runs to the reeds.",
    "h w p before f r r",
  )
  expect read_back(line) == "heron walked to pool; fox ran to reeds"
  expect parse(line).is_ordering
}

test "then goes on with the same animal unless another is named" {
  line = "fox trotted to log and paused and then vole ran to oak then paused"
  expect read_back(line) == "fox trotted to log; fox paused; vole ran to oak; vole paused"
  expect not parse(line).is_ordering
}

test "after keeps the order of what then has joined" {
  expect read_back("fox ran to log then paused after deer paused")
    == "deer paused; fox ran to log; fox paused"
}

test "from and at say where the animal was" {
  clauses = parse("fox ran from den to log then paused at log then vole paused").clauses
  expect clauses.map(clause => clause.start) == [some(:den), some(:log), none]
}

fn starts_in(line: Str) -> List<Place?> { parse(line).clauses.map(clause => clause.start) }

test "a pause is where the statement last left its animal" {
  expect starts_in("fox ran from den to log then paused at log then paused")
    == [some(:den), some(:log), some(:log)]
  expect starts_in("fox paused at den then paused") == [some(:den), some(:den)]
  expect starts_in("fox paused after vole ran to oak after fox ran to log")
    == [none, none, some(:log)]
  expect starts_in("fox ran to log after fox paused") == [none, none]
}

test "any event reads back from its words, and from their initials" {
  (animal, gait, place) = (each(Animal.all), each(Gait.all), each(Place.all))
  for event in [Event { animal, action: :went(gait, place) }, Event { animal, action: :paused }] {
    words = event.words()
    initials = words.words().filter(word => word != "to").map(word => word.first_bytes(1)).join(" ")
    expect parse(words).clauses == [Clause { event }]
    expect parse(initials).clauses == [Clause { event }]
  }
}

test "a statement that can't be read says what was expected" {
  expect complaint("") == "Go on, with an animal from the field guide."
  expect complaint("badger ran") == `Expected an animal from the field guide, not "badger".`
  expect complaint("heron flew") == `Expected walked, trotted, ran or paused, not "flew".`
  expect complaint("fox ran to") == "Go on, with a place that's marked on the mud."
  expect complaint("fox ran to café") == `Expected a place that's marked on the mud, not "café".`
  expect complaint("fox paused twice") == `Expected then, before or after, not "twice".`
  expect complaint("fox paused before") == "Go on, with an animal, walked, trotted, ran or paused."
  expect parse("f p before h p after v p") fails :before_and_after
}

fn can_come_next(start: Str, word: Str) -> Bool {
  not (complaint("{start} {word}") else "").starts_with("Expected")
}

test "after any word, a refusal offers an animal or a gait just if one could come next" {
  clauses = ["fox ran from den to log", "v w l", "heron paused", "d p at oak"]
  link = each("then", "and", "and then", "before", "after")
  line = "{each(clauses)} {link} {each(clauses)} {link} trotted to pool {link} paused"
  words = line.words().list()
  for count in 0..=words.size {
    start = words[..count].join(" ")
    for ending in ["", "zzz"] {
      reason = complaint("{start} {ending}") else continue
      expect reason.contains("an animal") == can_come_next(start, "otter")
      for verb in ["walked", "trotted", "ran", "paused"] {
        expect reason.contains(verb) == can_come_next(start, verb)
      }
    }
  }
}

test "any text is either read or refused" (line: Text) {
  expect complaint(line) is not none or not parse(line).clauses.is_empty()
}
