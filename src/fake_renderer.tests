// Stands in for /bin/sh on the simulated machine. A "command" is a list of plans, such as
// `10,3=fail,4.1=hang`. The last one that matches the frame, or the frame and round, is played.
// The command `check` refuses a frame that's black or incomplete.
import io
import system
import tasks

fn variable(name: Literal) -> Text { "{Env.get(name) else panic("{name} should be set")}" }

fn plan_for(command: Str, frame: Str, attempt: Str) -> Text {
  var chosen = ""
  for entry in command.split(',') {
    match entry.cut('=') {
      (plan, none) => chosen = plan
      (key, some(plan)) => if key == frame or key == attempt { chosen = plan }
    }
  }

  chosen
}

// Writes the two halves of a frame, each signed by the attempt, with the work in between.
fn render(plan: Str, output: Path, attempt: Str) -> u8 {
  if plan == "nothing" { return 0 }
  file = io.open_to_write(output, durable: false)
  file.add("{attempt} top, ")
  if plan == "black" { return 0 }
  if plan == "fail" {
    Log.line("out of licenses")
    return 3
  }

  _ = tasks.sleep(if plan.to_int() is some(seconds) { 1s * seconds } else { forever })
  file.add("{attempt} bottom")
  0
}

fn check(output: Path) -> u8 {
  _ = tasks.sleep(1s)
  if io.read_text(output).ends_with("bottom") { 0 } else { 1 }
}

pub fn fake_shell(_program: Str) -> u8 {
  frame = variable("FRAME")
  attempt = "{frame}.{variable("ROUND")}"
  command = "{Env.args().last() else panic("there's a command")}"
  output = system.any_path(variable("OUTPUT"))
  {
    if command == "check" {
      check(output)
    } else {
      render(plan_for(command, frame, attempt), output, attempt)
    }
  } catch _ {
    74
  }
}
