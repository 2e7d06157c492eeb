// The puzzles. Each low tide leaves one: first some lessons, and then an endless run of tangles,
// each of which is made from its number alone.
import random { Rng }
import ./animals { Animal, Gait }
import ./ground { Cell, Place }
import ./mud { Mud }
import ./statement
import ./story { Event, Trail }

pub type TideNumber = Int where it >= 1

// `events` is what really happened, and `real` is the mud that it left.
pub type Tide {
  pub readonly number: TideNumber,
  pub readonly title: Text,
  pub readonly tip: Text,
  pub readonly events: List<Event>,
  pub readonly real: Mud,
}
  claim every cell: Cell { @real.at(cell) == story.visible(@events, cell) }

data Lesson { title: Text, tip: Text, truth: Text }

const lessons: List<Lesson> = [
  Lesson {
    title: "First prints",
    tip: `Who made these prints? Type "heron walked to pool" and press Enter.`,
    truth: "heron walked to pool",
  },
  Lesson {
    title: "In a hurry",
    tip: "Wider gaps mean more speed. Did each animal walk, trot or run?",
    truth: "deer trotted to log then otter ran to reeds",
  },
  Lesson {
    title: "Who came later?",
    tip: `The later print lies on top. Join two events with "before" or "after".`,
    truth: "heron walked to pool before fox ran to reeds",
  },
  Lesson {
    title: "Something on the wind",
    tip: `Two feet side by side are a pause. Try "otter ... then paused then ...".`,
    truth: "otter walked to stone then paused then ran to den",
  },
  Lesson {
    title: "The mud can't say",
    tip: "If no print covers another, either order will do.",
    truth: "vole walked to den then heron walked to pool then fox ran to log",
  },
  Lesson {
    title: "Under and over",
    tip: "One animal can pass both before and after another.",
    truth: "vole walked to oak then otter walked to stone then vole walked to log",
  },
]

pub fn Tide.new(number: TideNumber) -> Tide {
  if lessons.get(number - 1) is some(lesson) {
    truth = statement.parse(lesson.truth) catch _ { panic("each lesson can be read") }
    events = truth.clauses.map(clause => clause.event)
    return Tide {
      number,
      title: lesson.title,
      tip: lesson.tip,
      events,
      real: story.act_out(events),
    }
  }

  var rng = random.new(number)
  events = tangle(edit rng, min(min_events + (number - lessons.size - 1) / 2, max_events))
  Tide {
    number,
    title: "{pick(edit rng, weathers)} {pick(edit rng, hours)}",
    tip: "Take one animal at a time, from its home. {events.size} events will explain it all.",
    events,
    real: story.act_out(events),
  }
}

const min_events = 5
const max_events = 11
const pause_chance = 0.15
const weathers: List<Text> = ["A misty", "A still", "A frosty", "A muggy", "A gusty", "A gray"]
const hours: List<Text> = ["dawn", "morning", "noon", "dusk", "midnight"]

fn pick<T: Copy>(edit rng: Rng, choices: [T]) -> T { choices[rng.below(choices.size)] }

// Returns a legible story of this many events, with enough overlaps for their order to matter.
fn tangle(edit rng: Rng, size: Size) -> List<Event> {
  loop {
    events = wander(edit rng, size)
    if events.size == size and overlaps(story.trails(events)) >= size / 2 { return events }
  }
}

// Adds random events that keep the story legible. It may run out of clear mud and come up short.
fn wander(edit rng: Rng, size: Size) -> List<Event> {
  cast = rng.sample(Animal.all, 2 + size / 3)
  var events = List<Event>()
  for _ in 0..10 * size {
    action: story.Action = if rng.chance(pause_chance) {
      :paused
    } else {
      :went(pick(edit rng, Gait.all), pick(edit rng, Place.all))
    }

    longer = events + [Event { animal: pick(edit rng, cast), action }]
    if is_legible(story.trails(longer)) { events = longer }
    if events.size == size { break }
  }

  events
}

// Every pause shows, and so does most of every journey. One whole stride of each journey is clear
// of later prints, gap and all, since a covered gap could hide a slower gait.
fn is_legible(acted: [Trail]) -> Bool {
  // An animal that steps in its own print leaves nothing new to see.
  stamps = acted.flat_map(trail => trail.stamps)
  if Set.of(stamps).size < stamps.size { return false }

  on_top = story.top_trails(acted)
  for at, trail in acted {
    shown = trail.stamps.count(stamp => on_top[stamp.cell] == at)
    if 2 * shown <= trail.stamps.size { return false }

    :went(gait, to) = trail.event.action else continue
    covered = ground.route(trail.start, to).map(cell => on_top.get(cell) is some(top) and top > at)
    has_clear_stride = any step in 1..trail.stamps.size {
      not covered[(step - 1) * gait.stride..step * gait.stride + 1].has(true)
    }

    if not has_clear_stride { return false }
  }

  true
}

// Counts the pairs of trails where one can be seen to lie on another animal's.
fn overlaps(acted: [Trail]) -> Size {
  on_top = story.top_trails(acted)
  var pairs = Set<(Size, Size)>()
  for at, trail in acted {
    for stamp in trail.stamps {
      top = on_top[stamp.cell]
      if acted[top].event.animal != trail.event.animal { pairs.add((at, top)) }
    }
  }

  pairs.size
}
