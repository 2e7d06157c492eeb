// The state of the game, and what the player can do to it. It knows nothing about the screen.
import ./account { Account, Misfit }
import ./ground { Cell }
import ./hint { Hint, Step }
import ./mud { Mud, Stamp }
import ./statement { Unclear }
import ./story { Event }
import ./tides { Tide, TideNumber }

const unhurried_steps = 100

// How things stood just before a change to the account.
data Snapshot { account: Account, selected: Size }

// All that a tide keeps while the player visits others.
pub type Progress {
  pub readonly account: Account = Account(),
  // A snapshot for each change, the latest last. They're frozen because the whole App is copied at
  // every key and timer.
  history: List<Frozen<Snapshot>> = [],
  pub readonly hints_given: Int = 0,
}

// The account as it was before each change that can be taken back.
spec fn Progress.past(self) -> [Account] { @history.map(kept => kept.account) }

// Whether there's one more change to take back, which leads to the account as it was before.
spec fn adds_change(before: Progress, after: Progress) -> Bool {
  identical(after.past(), before.past() + [before.account])
}

spec fn shelved_progress(shelved: Map<TideNumber, Progress>, number: TideNumber) -> Progress {
  shelved.get(number) else Progress {}
}

// A hint marks its cell at once, and offers its step only when it's asked for again.
data ShownHint { hint: Hint, is_step_offered: Bool = false }

pub type App {
  pub readonly tide: Tide,
  pub readonly progress: Progress = Progress {},
  // The position of an event in the account, or 0 if it's empty.
  pub readonly selected: Size = 0,
  // The statement that's being typed.
  pub draft: Text = "",
  // The answer to the last command, if it needs one: why it was refused, or what a gathering did.
  pub readonly notice: Text? = none,
  // Whether the draft is to replace the selected event. The selection stays put meanwhile.
  pub readonly is_rewording: Bool = false,
  pub is_showing_help: Bool = false,
  // Whether Delete has been used on the draft, with no other key since. It may still be held down.
  pub is_erasing: Bool = false,
  // The hint that's showing, which is about the account as it stands.
  shown_hint: ShownHint? = none,
  // How many of the account's footfalls have yet to be acted out.
  steps_to_go: Size = 0,
  // The other tides, as the player left them.
  shelved: Map<TideNumber, Progress> = Map(),
}
  // Nothing touches a tide that's off the screen.
  claim every pub method {
    every other: TideNumber {
      if other != @tide.number and other != old @tide.number {
        identical(@shelved.get(other), (old @shelved).get(other))
      }
    }
  }

  // Going from one tide to another leaves both as they were.
  claim every pub method {
    if @tide.number != old @tide.number {
      identical(@progress, shelved_progress(old @shelved, @tide.number))
        and identical(shelved_progress(@shelved, old @tide.number), old @progress)
    }
  }

  // Whatever changes the account can be taken back, and no earlier change is forgotten.
  claim every pub method except [take_back] {
    if @tide.number == old @tide.number {
      adds_change(old @progress, @progress)
        or (identical(@progress.history, old @progress.history)
          and @progress.account == old @progress.account)
    }
  }

  // For as long as a rewording lasts, it's of the same event. A move and a gathering have
  // their own claims.
  claim every pub method except [move_selected, gather] {
    if old @is_rewording and @is_rewording {
      @tide.number == old @tide.number
        and @progress.account.events == old @progress.account.events
        and @selected == old @selected
    }
  }

  // No hint outlasts a change to the account, or going to another tide.
  claim every pub method {
    if @shown_hint is not none {
      @tide.number == old @tide.number
        and @progress.account == old @progress.account
        and identical(@progress.history, old @progress.history)
    }
  }

  // Only asking for a hint alters a count of them.
  claim every pub method except [ask_for_hint] {
    if @tide.number == old @tide.number { @progress.hints_given == old @progress.hints_given }
  }

pub fn App.new(number: TideNumber) -> App { App { tide: Tide(number) } }

// How far the player has got with a tide, whether or not it's the one on the screen.
pub spec fn App.progress_on(self, number: TideNumber) -> Progress {
  if number == @tide.number { @progress } else { shelved_progress(@shelved, number) }
}

fn App.stamps(self) -> List<Stamp> { story.all_stamps(@progress.account.events) }

fn App.stamps_so_far(self) -> List<Stamp> { stamps_until(@progress.account.events, @steps_to_go) }

// Returns the footfalls that have landed when this many are still to go.
fn stamps_until(events: [Event], steps_to_go: Size) -> List<Stamp> {
  var stamps = story.all_stamps(events)
  stamps.truncate(stamps.size - steps_to_go)
  stamps
}

// The second patch of mud, as far as the account has been acted out.
pub fn App.my_mud(self) -> Mud {
  claim if @steps_to_go == 0 {
    every cell: Cell {
      result.at(cell) == story.visible(@progress.account.events, cell)
    }
  }

  Mud.stamped(@stamps_so_far())
}

pub fn App.is_acting(self) -> Bool { @steps_to_go > 0 }

// The footfall that has just landed, while the account is being acted out.
pub fn App.actor(self) -> Stamp? {
  if @is_acting() { @stamps_so_far().last() } else { none }
}

// The cells that the selected event treads on, even where a later print covers them.
pub fn App.lit_cells(self) -> List<Cell> {
  claim every cell: Cell {
    result.has(cell)
      == (not @is_acting()
        and not @is_solved()
        and @selected < @progress.account.events.size
        and story.print_left_by(@progress.account.events, @selected, cell) is not none)
  }

  if @is_acting() or @is_solved() { return [] }
  trail = story.trails(@progress.account.events).get(@selected) else return []
  trail.cells()
}

pub fn App.is_solved(self) -> Bool {
  // Once it has been acted out, the whole account is judged, and by its visible prints alone.
  claim result
    == (@steps_to_go == 0 and every cell: Cell {
      story.visible(@progress.account.events, cell) == story.visible(@tide.events, cell)
    })

  // A player who tells just what happened is never turned down.
  claim if @progress.account.events == @tide.events and @steps_to_go == 0 { result }

  not @is_acting() and mud.is_explained(@tide.real, @my_mud())
}

// Whether the account would be right, if only the animals came in another order.
pub fn App.needs_only_reordering(self) -> Bool {
  not @is_acting()
    and not @is_solved()
    and story.fitting_order(@progress.account.events, @tide.real) is not none
}

// Acts out the next footfall, or several if there's a very long way to go.
pub fn App.step(edit self) {
  // The acting comes to an end, so the verdict isn't put off for ever.
  claim @steps_to_go == 0 or @steps_to_go < old @steps_to_go

  @steps_to_go -= @steps_to_go.ceil_div(unhurried_steps)
}

pub fn App.replay(edit self) { @steps_to_go = @stamps().size }

// After a change to the account, acts it out from where it departs from what had been shown.
fn App.act_from_change(edit self, earlier: Account) {
  (shown, stamps) = (stamps_until(earlier.events, @steps_to_go), @stamps())
  var kept = 0
  while kept < shown.size and stamps.get(kept) == shown[kept] { kept += 1 }
  @steps_to_go = stamps.size - kept
}

// Lets the change from `earlier` be taken back. Call this before moving the selection.
fn App.record_change(edit self, take earlier: Account) {
  @progress.history.push(Frozen.of(Snapshot { account: earlier, selected: @selected }))
  @shown_hint = none
}

fn App.record_and_act(edit self, take earlier: Account) {
  @act_from_change(earlier)
  @record_change(earlier)
}

// Tells the draft. If it's refused, it stays in the input to be corrected. With no draft, this
// skips to the end of the acting, or goes on from a tide that's solved.
pub fn App.submit(edit self) {
  // A refusal gives a reason, and changes nothing else.
  claim if @notice is some(reason) {
    not reason.is_empty() and identical(self, App { ..old self, notice: @notice })
  }

  claim if not (old @draft).is_blank() and statement.parse(old @draft) fails unclear {
    @notice == unclear.message()
  }

  // A statement is either refused, or else acted out as it was said with nothing lost or made up.
  spec before = old @progress.account.events
  claim if not (old @draft).is_blank()
      and statement.parse(old @draft) returns typed
      and @notice is none {
    account.bears_out(@progress.account.events, typed.clauses)
      and if old @is_rewording {
        account.keeps_others(before, old @selected, typed, @progress.account.events)
          and account.adds_only(
            before[..old @selected] + before[old @selected + 1..],
            typed.clauses,
            @progress.account.events,
          )
      } else {
        account.keeps_all(before, @progress.account.events)
          and account.adds_only(before, typed.clauses, @progress.account.events)
      }
  }

  // It isn't refused if it's already true, or says what happened next.
  claim if not (old @draft).is_blank()
      and statement.parse(old @draft) returns typed
      and not old @is_rewording {
    if typed.is_ordering and account.bears_out(before, typed.clauses) {
      @notice is none and @progress.account.events == before
    } else if not typed.is_ordering and account.can_follow(before, typed.clauses) {
      @notice is none
        and @progress.account.events == before + typed.clauses.map(clause => clause.event)
    }
  }

  // Nor is a rewording whose order is already true, of the selected event as it stands.
  claim if not (old @draft).is_blank()
      and statement.parse(old @draft) returns typed
      and old @is_rewording {
    every index in 0..typed.clauses.size {
      if typed.is_ordering and account.bears_out_at(before, old @selected, typed.clauses, index) {
        @notice is none and @progress.account.events == before
      }
    }
  }

  // A statement that's accepted is a change, even if it was already true.
  claim if not (old @draft).is_blank() and @notice is none {
    @tide.number == old @tide.number and adds_change(old @progress, @progress)
  } else {
    identical(@progress_on(old @tide.number).history, old @progress.history)
  }

  // A statement changes no other tide's account, and Enter alone changes none.
  claim every number: TideNumber {
    if (old @draft).is_blank() or number != old @tide.number {
      identical(@progress_on(number).account, (old self).progress_on(number).account)
    }
  }

  if @draft.is_blank() {
    if @is_solved() and not @is_rewording { @turn_tide(1) }
    @steps_to_go = 0
    return @discard_draft()
  }

  earlier = @progress.account
  last = @tell_draft() catch e {
    @notice = match e {
      Unclear(reason) => reason.message()
      Misfit(reason) => reason.message()
    }

    return
  }

  @record_and_act(earlier)
  @selected = last
  @discard_draft()
}

fn App.tell_draft(edit self) -> Size {
  typed = statement.parse(@draft)
  if @is_rewording {
    @progress.account.reword(@selected, typed)
  } else {
    @progress.account.tell(typed)
  }
}

pub fn App.discard_draft(edit self) {
  @is_rewording = false
  @draft.clear()
  @notice = none
}

// Clears the line, and ends any rewording or hint.
pub fn App.cancel(edit self) {
  claim @shown_hint is none

  @discard_draft()
  @shown_hint = none
}

pub fn App.marked_cell(self) -> Cell? { @shown_hint?.hint.cell }

pub fn App.offered_step(self) -> Step? {
  if @shown_hint is some(shown) and shown.is_step_offered { shown.hint.step } else { none }
}

pub fn App.is_draft_offered(self) -> Bool {
  @offered_step() is some(step) and step.statement() == @draft
}

// Skips any acting, and gives the next part of a hint: first a glowing cell, and then a step.
pub fn App.ask_for_hint(edit self) {
  // It changes no account, told order or change to take back, and loses nothing that's typed.
  claim @tide.number == old @tide.number and identical(@progress.history, old @progress.history)
  claim every number: TideNumber {
    identical(@progress_on(number).account, (old self).progress_on(number).account)
  }

  claim @is_rewording == old @is_rewording
  claim if @is_rewording or not (old @draft).is_empty() { @draft == old @draft }

  // With a clear line, there's a hint unless the tide is solved, and just a new one is counted.
  claim if (old @draft).is_empty() and not @is_rewording { @is_solved() or @shown_hint is not none }
  spec had_none = (old @shown_hint) is none
  claim every number: TideNumber {
    @progress_on(number).hints_given
      == (old self).progress_on(number).hints_given
        + if had_none and @shown_hint is not none and number == @tide.number { 1 } else { 0 }
  }

  claim if not had_none { @shown_hint?.hint == (old @shown_hint)?.hint }
  claim if had_none and @shown_hint?.hint is some(given) {
    hint.is_fair(given, @tide.events, @progress.account.events)
  }

  if @is_rewording or not (@draft.is_empty() or @is_draft_offered()) {
    @notice = "Press Esc to clear the line first."
    return
  }

  @steps_to_go = 0
  @notice = none
  if @is_solved() {
    @notice = "Nothing glows."
  } else if @shown_hint is none {
    @start_hint()
  } else if @shown_hint is some(shown) and not shown.is_step_offered {
    @offer_step(shown.hint)
  }
}

fn App.start_hint(edit self) {
  found = Hint(@tide, @progress.account)
  @selected =
    story.top_trails(story.trails(@progress.account.events)).get(found.cell) else @selected
  @shown_hint = ShownHint { hint: found }
  @progress.hints_given += 1
}

fn App.offer_step(edit self, given: Hint) {
  if given.step is :remove(at) { @selected = at }
  if given.step.statement() is some(words) { @draft = words }
  @shown_hint = ShownHint { hint: given, is_step_offered: true }
}

// Goes this many tides on or back, if there is such a tide.
pub fn App.turn_tide(edit self, offset: Int) {
  claim every other: TideNumber {
    identical(@progress_on(other), (old self).progress_on(other))
  }

  claim if @tide.number != old @tide.number { @draft.is_empty() and not @is_rewording }

  sum = @tide.number.checked_add(offset) else return
  number = TideNumber.of(sum) else return
  @shelved[@tide.number] = replace(edit @progress, Progress {})
  @tide = Tide(number)
  @progress = @shelved.swap_remove(number) else Progress {}
  @selected = 0
  @steps_to_go = 0
  @cancel()
}

pub fn App.select(edit self, at: Size) {
  if not @is_rewording { @selected = at }
}

// Puts the selected event's words in the input, unless something else is being typed there.
pub fn App.start_rewording(edit self) {
  if not @draft.is_blank() { return }
  event = @progress.account.events.get(@selected) else return
  @draft = event.words()
  @is_rewording = true
  @notice = none
}

// Whether Delete is for the selected event, and not for the line.
pub fn App.can_remove(self) -> Bool { @draft.is_empty() and not @is_erasing }

pub fn App.remove_selected(edit self) {
  if @progress.account.events.is_empty() { return }
  earlier = @progress.account
  @progress.account.remove(@selected)
  @record_and_act(earlier)
  if @selected == @progress.account.events.size and @selected > 0 { @selected -= 1 }
  @discard_draft()
}

// Swaps the selected event with the one that's this far after it, if there is one.
pub fn App.move_selected(edit self, offset: Int) {
  // The selection goes along with its event, and so does any rewording.
  claim @progress.account.events.get(@selected) == (old @progress.account.events).get(old @selected)
  claim @tide.number == old @tide.number

  target = @selected + offset
  if target < 0 or target >= @progress.account.events.size { return }
  earlier = @progress.account
  @progress.account.swap(@selected, target)

  // Swapping two events that are alike may change nothing.
  if @progress.account != earlier { @record_and_act(earlier) }
  @selected = target
  @notice = none
}

// Skips any acting, and brings the other events of the selected one's animal up to it.
pub fn App.gather(edit self) {
  // No print changes, so a solved tide stays solved.
  spec before = old @progress.account.events
  claim every cell: Cell {
    story.visible(@progress.account.events, cell) == story.visible(before, cell)
  }

  claim not @is_acting() and if (old self).is_solved() { @is_solved() }

  // The same event is selected, from the same place, and any rewording or typing carries on.
  claim @selected == old @selected
    and @progress.account.events.get(@selected) == before.get(@selected)
  claim if before.get(@selected) is some(event) {
    story.place_after(@progress.account.events[..@selected], event.animal)
      == story.place_after(before[..@selected], event.animal)
  }

  claim @is_rewording == old @is_rewording and @draft == old @draft

  // It's a change just if the account is different, and it touches no other tide.
  claim if @progress.account == old @progress.account {
    identical(@progress.history, old @progress.history) and @shown_hint == old @shown_hint
  } else {
    adds_change(old @progress, @progress) and @shown_hint is none
  }

  claim @tide.number == old @tide.number and identical(@shelved, old @shelved)

  @steps_to_go = 0
  animal = @progress.account.events.get(@selected)?.animal else {
    @notice = "Nothing to gather."
    return
  }

  earlier = @progress.account
  @progress.account.gather(@selected)
  if @progress.account != earlier { @record_change(earlier) }
  outcome = if @progress.account.is_together(animal) {
    "together"
  } else {
    "as close as they can get"
  }

  @notice = "The {animal.name}'s events are {outcome}."
}

// Ends any rewording or hint, and takes back the latest change to this tide's account.
pub fn App.take_back(edit self) {
  // The account is just as it was, with its told orders, and the earlier changes are still there.
  spec past = (old @progress).past()
  claim if past.is_empty() {
    identical(@progress.account, old @progress.account)
      and @progress.past().is_empty()
      and @notice is not none
  } else {
    identical(@progress.past() + [@progress.account], past)
  }

  // No other tide is touched.
  claim @tide.number == old @tide.number and identical(@shelved, old @shelved)

  claim not @is_rewording and @shown_hint is none
  claim if old @is_rewording { @draft.is_empty() } else { @draft == old @draft }

  if @is_rewording { @discard_draft() }
  @shown_hint = none
  earlier = @progress.history.pop() else {
    @notice = "Nothing to take back."
    return
  }

  undone = replace(edit @progress.account, earlier.account)
  @act_from_change(undone)
  @selected = earlier.selected
  @notice = none
}
