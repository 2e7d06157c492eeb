// What the screen shows, and what each key does.
import colors { ColorSupport }
import extra/term_ui as ui
import extra/tui { Run, Style }
import ./animals { Animal, Gait }
import ./app { App }
import ./ground { Cell }
import ./mud { Difference, Mud, Print, Stamp }
import ./patch
import ./story { Trail }

// A panel has a border on each side.
const panel_width = patch.width + 2
const min_columns = 2 * panel_width
const min_rows = 24

pub const step_time = 70ms
const pulse_beat = 200ms
const pulse: List<patch.Percent> = [100, 96, 88, 80, 76, 80, 88, 96]

const muted = Style { dim: true }
const success = Style { color: :green, bold: true }

pub fn show(edit app: App, palette: ColorSupport) {
  if ui.is_pressed(:char('q'), mods: :ctrl) { ui.quit() }

  ui.with_size((columns, rows) => {
    if columns < min_columns or rows < min_rows {
      return ui.text("The riverbed needs a window of {min_columns} by {min_rows}. Ctrl-Q quits.")
    }

    ui.row(height: :fill, () => {
      ui.spacer()
      ui.column(width: :fixed(min_columns), () => game(edit app, palette))
      ui.spacer()
    })
  })
}

fn game(edit app: App, palette: ColorSupport) {
  ui.intercept_keys(event => handle_key(edit app, event))
  if app.is_acting() and ui.every("step", step_time) { app.step() }

  // This timer only makes the view run again, so that the glow pulses.
  if not app.is_solved() { _ = ui.every("pulse", pulse_beat) }

  mine = app.my_mud()
  title_bar(app, mine)
  patches(app, mine, palette)
  ui.row(height: :fill, () => {
    account_panel(edit app, mine)
    field_guide()
  })

  message_line(app)
  input_line(edit app)
  key_line()
  if app.is_showing_help { help_page() }
}

// Returns false for a key that's left to the input or the list.
fn handle_key(edit app: App, event: tui.Event) -> Bool {
  // However often it repeats, Delete that began on a line of text leaves the account alone.
  claim if event is :key(:delete, _)
      and not old app.is_showing_help
      and (old app.is_erasing or not (old app.draft).is_empty()) {
    identical(app.progress.account, old app.progress.account) and app.is_erasing
  }

  // The keys that quit, suspend and redraw have to work here too.
  if app.is_showing_help and event is not :key(:char('q' | 'c' | 'z' | 'l'), :ctrl) {
    app.is_showing_help = false
    return true
  }

  if event is :key(key, _) {
    app.is_erasing = key is :delete and (app.is_erasing or not app.draft.is_empty())
  }

  match event {
    :key(:char('?'), :plain) => app.is_showing_help = true
    :key(:char('n'), :ctrl) => app.turn_tide(1)
    :key(:char('p'), :ctrl) => app.turn_tide(-1)
    :key(:char('r'), :ctrl) => app.replay()
    :key(:char('t'), :ctrl) => app.take_back()
    :key(:char('g'), :ctrl) => app.ask_for_hint()
    :key(:char('o'), :ctrl) => app.gather()
    :key(:escape, :plain) => app.cancel()
    :key(:tab, :plain) => app.start_rewording()
    :key(:up, :shift) => app.move_selected(-1)
    :key(:down, :shift) => app.move_selected(1)
    :key(:delete, :plain) | :key(:char('d'), :ctrl) if app.can_remove() => app.remove_selected()
    else => return false
  }

  true
}

table difference_name(difference: Difference) -> Str {
  :missing  => "unexplained"
  :extra    => "extra"
  :mismatch => "wrong on top"
}

fn glow_style(difference: Difference) -> Style {
  Style { color: :rgb(255, 255, 255), background: patch.glow_color(difference) }
}

// The counts are drawn in the colors that their cells glow, so they're also the legend.
fn title_bar(app: App, mine: Mud) {
  ui.row(gap: 1, () => {
    ui.label(
      " Tide {app.tide.number} · {app.tide.title}",
      style: Style { bold: true },
      width: :fill,
    )
    for kind in Difference.all {
      count = ground.all_cells.count(cell => mud.difference(app.tide.real, mine, cell) == kind)
      if count > 0 {
        ui.label(" {count} {difference_name(kind)} ", style: glow_style(kind))
      }
    }

    if app.is_solved() {
      ui.label("{verdict(app.progress.hints_given)} ", style: success)
    }
  })
}

fn verdict(hints: Int) -> Text {
  if hints == 0 { "✓ Solved" } else { "✓ Solved with {hints.with_noun("hint")}" }
}

fn patches(app: App, mine: Mud, palette: ColorSupport) {
  ui.row(() => {
    patch_panel(app, "The riverbed", app.tide.real, mine, palette)
    patch_panel(
      app,
      "As you tell it",
      mine,
      mine,
      palette,
      actor: app.actor(),
      lit: app.lit_cells(),
    )
  })
}

fn patch_panel(
  app: App,
  title: Str,
  shown: Mud,
  mine: Mud,
  palette: ColorSupport,
  actor: Stamp? = none,
  lit: [Cell] = [],
) {
  brightness = pulse[ui.elapsed().ms() / pulse_beat.ms() % pulse.size]
  ui.panel(title, border_style: if app.is_solved() { success } else { Style {} }, () => {
    ui.canvas(:fixed(patch.width), :fixed(patch.height), (edit frame) => {
      patch.draw(edit frame, shown, palette, cell => {
        patch.glow_color(try mud.difference(app.tide.real, mine, cell), brightness)
      }, lit)

      // A wrong print lights up by glowing, which the highlight would hide.
      if actor is some(stamp) and mud.difference(app.tide.real, mine, stamp.cell) is none {
        patch.draw_actor(edit frame, stamp)
      }

      if app.marked_cell() is some(cell) {
        patch.draw_mark(edit frame, shown, cell, mud.difference(app.tide.real, mine, cell))
      }
    })
  })
}

// An event is marked with the color of the first wrong print that it leaves showing.
fn account_panel(edit app: App, mine: Mud) {
  acted = story.trails(app.progress.account.events)
  on_top = story.top_trails(acted)
  ui.panel("Your account, earliest first", width: :fixed(panel_width), () => {
    if acted.is_empty() { return ui.label(" Nothing has happened yet.", style: muted) }
    selected = ui.list("account", acted.size, app.selected, takes_focus: false, at => {
      showing = acted[at].stamps.filter(stamp => on_top[stamp.cell] == at)
      faults = showing.filter_map(stamp => mud.difference(app.tide.real, mine, stamp.cell))
      account_row(acted[at], if app.is_acting() { none } else { faults.first() })
    })

    app.select(selected)
  })
}

fn account_row(trail: Trail, fault: Difference?) {
  ui.row(() => {
    ui.label(" {patch.foot(trail.event.animal)} {trail.words()}", width: :fill)
    if fault is some(kind) { ui.label("✗ ", style: glow_style(kind)) }
  })
}

fn field_guide() {
  ui.panel("Field guide", width: :fixed(panel_width), () => ui.row(gap: 2, () => {
    ui.column(
      () => for animal in Animal.all {
        ui.styled_text(
          [
            Run { text: " {patch.foot(animal)} ", style: patch.print_style(animal) },
            Run { text: " {animal.name.pad_end(5)}" },
            Run { text: " from {animal.home.name}", style: muted },
          ],
          wraps: false,
        )
      }
    )
    ui.column(() => {
      foot = patch.foot(:heron)
      for gait in Gait.all {
        sample = List.filled_by(4, at => if at % gait.stride == 0 { "{foot}→" } else { "· " })
        ui.label("{gait.name.pad_end(7)} {sample.join("")}")
      }

      ui.label("paused  {foot}{foot}")
    })
  }))
}

fn message_line(app: App) {
  if app.notice is some(notice) {
    ui.label(" {notice}", style: Style { color: :red, bold: true })
  } else if app.is_rewording {
    ui.label(" Enter replaces the selected event, and Esc keeps it.")
  } else if app.is_draft_offered() {
    ui.label(" Here's a step. Press Enter to take it, or edit it first.")
  } else if app.offered_step() is some(:remove(at)) and at == app.selected and app.can_remove() {
    unwanted = story.trails(app.progress.account.events)[at]
    ui.label(" Try it without \"{unwanted.words()}\". Delete removes it.")
  } else if app.marked_cell() is some(cell) {
    mine = story.act_out(app.progress.account.events)
    ui.label(" {compare_prints(app.tide.real.at(cell), mine.at(cell))}")
  } else if app.needs_only_reordering() {
    ui.label(` Nearly. Whose print lies on top? Say what came "before" or "after" what.`)
  } else if not app.is_solved() {
    ui.label(" {app.tide.tip}")
  } else if app.progress.account.events == app.tide.events {
    ui.label(" That's just how it happened. Press Enter for the next tide.", style: success)
  } else {
    ui.label(
      " The mud agrees: it could have happened so. Press Enter for the next tide.",
      style: success,
    )
  }
}

fn compare_prints(real: Print?, mine: Print?) -> Text {
  if real is some(seen) and mine is some(made) and seen.animal == made.animal {
    return "The riverbed's {seen.animal.name} {pose(seen)} there, and yours {pose(made)}."
  }

  "The riverbed has {whose(real)} there, and you have {whose(mine)}."
}

fn whose(print: Print?) -> Text {
  if print?.animal is some(animal) { "the {animal.name}'s print" } else { "none" }
}

fn pose(print: Print) -> Text {
  match print.stance {
    :moving(heading) => "heads {heading.name}"
    :standing => "pauses"
  }
}

fn input_line(edit app: App) {
  ui.row(() => {
    ui.label(" > ", style: Style { bold: true })
    if ui.text_input("statement", edit app.draft, placeholder: "What happened?") { app.submit() }
  })
}

const main_keys: List<(Text, Text)> = [
  ("?", "help"),
  ("^G", "hint"),
  ("↑↓", "pick"),
  ("⇧↑↓", "move"),
  ("Tab", "reword"),
  ("Del", "remove"),
  ("^T", "undo"),
  ("^N/^P", "tide"),
  ("^Q", "quit"),
]

// There's no room for wider gaps, so it's the styles that set the keys apart.
fn key_line() {
  ui.row(
    gap: 1,
    () => for (key, action) in main_keys {
      ui.styled_text([Run { text: key }, Run { text: " {action}", style: muted }], wraps: false)
    },
  )
}

const help_text = """
  Tell what happened, until the two patches match and nothing glows.
  Each animal starts at its home, and goes straight from place to place.
  A later print covers an earlier one. Any account that fits is right.

    heron walked to pool               also trotted, or ran
    fox ran to log then paused         one event after another
    fox paused at den                  a pause that you missed earlier
    fox ran from den to oak            a journey that you missed earlier
    fox ran to log before vole paused  or after; reorders what you've told
    h w p                              first letters are enough

    Up, Down         select an event   Ctrl-R   replay your account
    Shift-Up, -Down  move it           Enter    skip the acting
    Tab              reword it         Ctrl-N   next tide
    Delete, Ctrl-D   remove it         Ctrl-P   previous tide
    Esc              clear the line    Ctrl-Q   quit
    Ctrl-O           gather one animal's events around the selected one
    Ctrl-T           take back the latest change to your account
    Ctrl-G           mark a glowing cell; press it again for a step to take
  """

fn help_page() {
  ui.overlay(:center, width: :fixed(min_columns), () => {
    ui.panel("Read the Riverbed", padding: (2, 1), () => {
      ui.text(help_text)
      ui.label("Press any key.", style: muted)
    })
  })
}
