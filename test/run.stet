// Types into the built program, PROGRAM, on a terminal of its own, and checks what it draws. An
// account has no limit on its length, so most of the cases are long. Each starts a fresh program.
import exec
import settings
import tasks
import extra/tui

const ask = "\x07"
const gather = "\x0f"
const next_tide = "\x0e"
const quit = "\x11"
const take_back = "\x14"
const up = "\x1b[A"
const down = "\x1b[B"
const shift_up = "\x1b[1;2A"
const delete = "\x1b[3~"

type Game { child: exec.Child, screen: tui.Pane }

// Starts the program at tide 3, where the heron walked to the pool before the fox ran to the reeds.
fn Game.new() -> Game {
  program = settings.program("PROGRAM") else panic("PROGRAM isn't set")
  options = exec.Start {
    input: :terminal,
    output: :terminal,
    rows: 24,
    columns: 80,
    input_permit: exec.any_input(),
  }

  :started(child) = exec.start("{program} 3", options) else panic("it didn't start")
  var game = Game { child, screen: tui.Pane.new(80, 24, 0) }
  game.wait_for("Tide 3")
  game
}

fn Game.next_output(self) -> List<u8>? {
  terminal = Exec.stream(@child, :input) else panic("it has no terminal")
  tasks.limit_waits(10s, () => terminal.next())
}

// Plays the program's output on `screen`, which is a terminal emulator, until that shows `text`.
fn Game.wait_for(edit self, text: Str) {
  while not @screen.frame(0).text().contains(text) {
    output = @next_output() catch _ { none }
    _ = @screen.push(output else panic("it didn't show {text}, but {@screen.frame(0).text()}"))
  }
}

fn Game.press(self, keys: Str) {
  terminal = Exec.stream(@child, :input) else panic("it has no terminal")
  terminal.add(keys.bytes)
}

// Pastes a statement, and enters it.
fn Game.paste(self, line: Str) { @press("\x1b[200~{line}\x1b[201~\r") }

fn Game.finish(self) {
  @press(quit)

  // Read to the end, since it can't end while the terminal's buffer is full.
  while @next_output() is not none {}
  if not exec.wait_for_end(@child) is :exited(0) { panic("it didn't end cleanly") }
}

// Returns the words for this many laps, of two walks each.
fn laps(count: Size, animal: Str, out: Str, back: Str) -> Text {
  List.filled(count, "{animal} walked to {out} then walked to {back}").join(" then ")
}

// This is the example in README.md.
fn solve_the_example() {
  var game = Game()
  game.wait_for("16 unexplained")
  game.press("fox ran to reeds\rheron walked to pool\r")
  game.wait_for("Nearly.")
  game.wait_for("1 wrong on top")
  game.press("heron walked to pool before fox ran to reeds\r")
  game.wait_for("✓ Solved")
  game.finish()
}

// Solves the tide, makes four changes to an account of 1,000 events or more, and takes them back.
fn take_back_long_changes() {
  var game = Game()
  game.press("heron walked to pool before fox ran to reeds\r")
  game.wait_for("Solved")

  prowl = laps(500, "fox", "log", "oak")
  game.paste("{prowl} then vole paused")
  game.wait_for("vole paused at reeds")
  game.press("vole paused before heron walked to pool\r")
  game.wait_for("heron walked from nest to pool")

  // With one more of the fox's laps than was told, each has to be put in order.
  crossing = laps(500, "heron", "log", "oak")
  game.paste("{crossing} then {prowl} then f w l then w o before deer paused")
  game.wait_for("deer paused at oak")

  game.press("{ask}{ask}")
  game.wait_for("Delete removes it.")
  game.press(delete)

  game.press(take_back.repeat(4))
  game.wait_for("Solved with 1 hint")
  game.finish()
}

// With 500 laps on either side of the fox, the order that's offered has to name 502 of them.
fn take_a_long_step() {
  var game = Game()
  game.press(ask)  // This hint is ignored, but still counts.
  rounds = laps(500, "heron", "nest", "pool")
  game.paste("h w p then {rounds} then f r r then {rounds} then h w n then w p")
  game.press("{ask}{ask}")
  game.wait_for("Here's a step.")
  game.press("\r\r")  // The second skips the acting.
  game.wait_for("Solved with 2 hints")

  game.press(take_back.repeat(3))
  game.wait_for("Nothing to take back.")
  game.finish()
}

// Gathers 5,000 of the vole's events past 5,000 of the fox's, whose trails never meet them.
fn gather_a_long_account() {
  var game = Game()
  game.paste("{laps(2500, "vole", "stone", "reeds")} then v p")
  game.paste("{laps(2500, "fox", "pool", "den")} then f p")
  game.press("v p\r{gather}")
  game.wait_for("The vole's events are together.")
  game.finish()
}

// Tells the order of 5,000 events, and reverses one pair. The rest have to hold through a
// gathering, and when 1,000 new events go before the first.
fn keep_a_long_order() {
  var game = Game()
  game.press(next_tide)
  game.paste("h w p then {laps(2500, "vole", "stone", "reeds")} then f p")
  game.press("{shift_up}h p\r{gather}")
  game.wait_for("The heron's events are as close as they can get.")

  game.paste("{laps(500, "vole", "log", "oak")} then v r n before h w p")
  game.press(up)
  game.wait_for("vole ran from oak to nest")
  game.press("{down}{down}")
  game.wait_for("vole walked from nest to stone")
  game.finish()
}

fn main() {
  solve_the_example()
  take_back_long_changes()
  take_a_long_step()
  gather_a_long_account()
  keep_a_long_order()
}
