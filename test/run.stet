// Types into the built program, PROGRAM, on a terminal of its own, and checks what it draws.
import exec
import net
import settings
import tasks
import extra/tui

// Plays the program's output on `screen`, which is a terminal emulator, until that shows `text`.
fn wait_for(terminal: net.Conn, edit screen: tui.Pane, text: Str) {
  while not screen.frame(0).text().contains(text) {
    output = tasks.limit_waits(10s, () => terminal.next()) catch _ { none }
    _ = screen.push(output else panic("it didn't show {text}, but {screen.frame(0).text()}"))
  }
}

fn main() {
  program = settings.program("PROGRAM") else panic("PROGRAM isn't set")
  options = exec.Start {
    input: :terminal,
    output: :terminal,
    rows: 24,
    columns: 80,
    input_permit: exec.any_input(),
  }

  :started(child) = exec.start("{program} 3", options) else panic("it didn't start")
  terminal = Exec.stream(child, :input) else panic("it has no terminal")
  var screen = tui.Pane.new(80, 24, 0)
  wait_for(terminal, edit screen, "Tide 3")
  terminal.add("heron walked to pool before fox ran to reeds\r".bytes)
  wait_for(terminal, edit screen, "Solved")

  // An account has no limit on its length, so paste in 1,000 events, and then reorder across them.
  journey = "fox walked to log then walked to oak then ".repeat(500)
  terminal.add("\x1b[200~{journey}vole paused\x1b[201~\r".bytes)
  wait_for(terminal, edit screen, "vole paused at reeds")
  terminal.add("vole paused before heron walked to pool\r".bytes)
  wait_for(terminal, edit screen, "heron walked from nest to pool")

  // Put 1,000 more before those. With one more lap than was told, each has to be put in order.
  crossing = journey.replace("fox", "heron")
  terminal.add("\x1b[200~{crossing}{journey}f w l then w o before deer paused\x1b[201~\r".bytes)
  wait_for(terminal, edit screen, "deer paused at oak")

  // Ask for a hint on all of that, and take its step.
  terminal.add("\x07\x07".bytes)
  wait_for(terminal, edit screen, "Delete removes it.")
  terminal.add("\x1b[3~".bytes)

  // Take back all but the first statement.
  terminal.add("\x14\x14\x14\x14".bytes)
  wait_for(terminal, edit screen, "Solved with 1 hint")

  // With 500 laps on either side of the fox, the order that's offered has to name 502 of them.
  laps = "heron walked to nest then walked to pool then ".repeat(500)
  terminal.add("\x14\x1b[200~h w p then {laps}f r r then {laps}h w n then w p\x1b[201~\r".bytes)
  terminal.add("\x07\x07".bytes)
  wait_for(terminal, edit screen, "Here's a step.")
  terminal.add("\r\r".bytes)  // The second skips the acting.
  wait_for(terminal, edit screen, "Solved with 2 hints")

  // Take back those two, and then one more.
  terminal.add("\x14\x14\x14".bytes)
  wait_for(terminal, edit screen, "Nothing to take back.")

  // Gather 5,000 of the vole's events past 5,000 of the fox's, whose trails never meet them.
  patrol = "vole walked to stone then walked to reeds then ".repeat(2500)
  prowl = "fox walked to pool then walked to den then ".repeat(2500)
  terminal.add("\x1b[200~{patrol}v p\x1b[201~\r\x1b[200~{prowl}f p\x1b[201~\rv p\r\x0f".bytes)
  wait_for(terminal, edit screen, "The vole's events are together.")

  // Reverse one pair of a statement of 5,000 events. The rest stay in order.
  terminal.add("\x0e\x1b[200~h w p then {patrol}f p\x1b[201~\r\x1b[1;2Ah p\r\x0f".bytes)
  wait_for(terminal, edit screen, "The heron's events are as close as they can get.")

  // Put 1,000 new events before that first one, and so before the vole's 5,000.
  terminal.add("\x1b[200~{journey.replace("fox", "vole")}v r n before h w p\x1b[201~\r".bytes)
  terminal.add("\x1b[A".bytes)
  wait_for(terminal, edit screen, "vole ran from oak to nest")
  terminal.add("\x1b[B\x1b[B".bytes)
  wait_for(terminal, edit screen, "vole walked from nest to stone")
  terminal.add("\x11".bytes)

  // Read to the end, since it can't end while the terminal's buffer is full.
  while tasks.limit_waits(10s, () => terminal.next()) is not none {}
  if not exec.wait_for_end(child) is :exited(0) { panic("it didn't end cleanly") }
}
