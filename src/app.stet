// The state of the game, and what the player can do to it. It knows nothing about the screen.
import ./account { Account, Misfit }
import ./mud { Mud }
import ./statement { Unclear }
import ./story
import ./tides { Tide, TideNumber }

pub type App {
  pub readonly tide: Tide,
  pub readonly account: Account = Account(),
  // The position of an event in the account, or 0 if it's empty.
  pub readonly selected: Size = 0,
  // The statement that's being typed, and why the last one was refused.
  pub draft: Text = "",
  pub readonly refusal: Text? = none,
  // Whether the draft is to replace the selected event. The selection stays put meanwhile.
  pub readonly is_rewording: Bool = false,
  // The accounts of other tides, as the player left them.
  shelved: Map<TideNumber, Account> = Map(),
}

pub fn App.new(number: TideNumber) -> App { App { tide: Tide(number) } }

pub fn App.told_mud(self) -> Mud { story.act_out(@account.events) }

pub fn App.is_solved(self) -> Bool { mud.is_explained(@tide.real, story.act_out(@account.events)) }

// Tells the draft. If it's refused, it stays in the input to be corrected.
pub fn App.submit(edit self) {
  if @draft.is_blank() {
    if @is_solved() and not @is_rewording { @turn_tide(1) }
    return @discard_draft()
  }

  @selected = @tell_draft() catch e {
    @refusal = match e {
      Unclear(reason) => reason.message()
      Misfit(reason) => reason.message()
    }

    return
  }

  @discard_draft()
}

fn App.tell_draft(edit self) -> Size {
  told = statement.parse(@draft)
  if @is_rewording { @account.reword(@selected, told) } else { @account.tell(told) }
}

pub fn App.discard_draft(edit self) {
  @is_rewording = false
  @draft.clear()
  @refusal = none
}

// Goes this many tides on or back, if there is such a tide.
pub fn App.turn_tide(edit self, offset: Int) {
  sum = @tide.number.checked_add(offset) else return
  number = TideNumber.of(sum) else return
  @shelved[@tide.number] = @account
  @tide = Tide(number)
  @account = @shelved.swap_remove(number) else Account()
  @selected = 0
  @discard_draft()
}

pub fn App.select(edit self, at: Size) {
  if not @is_rewording { @selected = at }
}

// Puts the selected event's words in the input, unless something else is being typed there.
pub fn App.start_rewording(edit self) {
  if not @draft.is_blank() { return }
  event = @account.events.get(@selected) else return
  @draft = event.words()
  @is_rewording = true
  @refusal = none
}

pub fn App.remove_selected(edit self) {
  if @account.events.is_empty() { return }
  @account.remove(@selected)
  if @selected == @account.events.size and @selected > 0 { @selected -= 1 }
  @discard_draft()
}

// Swaps the selected event with the one that's this far after it, if there is one.
pub fn App.move_selected(edit self, offset: Int) {
  target = @selected + offset
  if target < 0 or target >= @account.events.size { return }
  @account.swap(@selected, target)
  @selected = target
  @refusal = none
}
