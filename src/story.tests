fn went(animal: Animal, gait: Gait, to: Place) -> Event {
  Event { animal, action: :went(gait, to) }
}

fn paused(animal: Animal) -> Event { Event { animal, action: :paused } }
fn look_alike(a: [Event], b: [Event]) -> Bool { mud.is_explained(act_out(a), act_out(b)) }

fn columns_trodden(gait: Gait) -> List<Int> {
  all_stamps([went(:heron, gait, :den)]).map(stamp => Int(stamp.cell.column))
}

test "spacing shows speed" {
  expect columns_trodden(:walked) == [3, 4, 5, 6, 7, 8, 9, 10, 11, 12, 13]
  expect columns_trodden(:trotted) == [3, 5, 7, 9, 11, 13]
  expect columns_trodden(:ran) == [3, 6, 9, 12]
}

test "every journey leaves two prints or more, and no other journey leaves the same ones" {
  var seen = List<List<Stamp>>()
  for from in Place.all {
    for to in Place.all.filter(place => place != from) {
      for gait in Gait.all {
        stamps = footfalls(went(:fox, gait, to), from)
        expect stamps.size >= 2 and not seen.has(stamps)
        seen.push(stamps)
      }
    }
  }
}

test "an animal starts at home, and goes on from where it last stood" {
  events = [went(:fox, :ran, :log), paused(:vole), paused(:fox), went(:fox, :walked, :oak)]
  expect trails(events).map(trail => trail.start) == [:den, :reeds, :log, :log]
}

test "a pause leaves a standing print beside the place" {
  patch = act_out([went(:fox, :ran, :log), paused(:fox)])
  expect patch.at(Cell { column: 12, row: 9 }) == Print { animal: :fox, stance: :standing }
}

test "where two trails share a cell, the later animal is on top" {
  (heron, fox) = (went(:heron, :walked, :pool), went(:fox, :ran, :reeds))
  crossing = Cell { column: 11, row: 4 }
  expect act_out([heron, fox]).at(crossing)?.animal == :fox
  expect act_out([fox, heron]).at(crossing)?.animal == :heron
}

test "a runner that leaps a trail leaves the order open" {
  (heron, fox) = (went(:heron, :walked, :pool), went(:fox, :ran, :log))
  expect look_alike([heron, fox], [fox, heron])
}

test "swapping two animals shows exactly if they share a cell that nobody covers later" (
  earlier: List<Event>,
  first: Event,
  second: Event,
  later: List<Event>,
) {
  if first.animal == second.animal { return }
  events = earlier + [first, second] + later
  cells = trails(events)[earlier.size..].map(trail => trail.stamps.map(stamp => stamp.cell))
  is_settled =
    cells[0].any(cell => cells[1].has(cell) and not cells[2..].any(rest => rest.has(cell)))
  expect look_alike(events, earlier + [second, first] + later) == not is_settled
}
