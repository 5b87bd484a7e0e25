// Stands in for /bin/sh on the simulated machine. A "command" is a list of plans, such as
// `10,3=fail,4.1=hang,4.1d=spin`. The last one that matches the frame, or the attempt, is played.
// There 4.1 is frame 4's first round, 4.1d its duplicate, and a number is seconds of work.
// `gpu90` loads its scene for a second, and then uses a twentieth of a core for 90.
// `fail/hang/10` has a plan for each time that it's played, as by one duplicate after another.
// `spin@900` holds 900 kB of memory, and a plan that doesn't say holds 100.
// The command `check` refuses a frame that's black or incomplete, and `stuck-check` never ends.
import io
import system
import tasks
import unix

fn variable(name: Literal) -> Text { "{Env.get(name) else panic("{name} should be set")}" }

fn plan_for(command: Str, frame: Str, attempt: Str) -> Text {
  var chosen = ""
  for entry in command.split(',') {
    match entry.cut('=') {
      (plan, none) => chosen = plan
      (key, some(plan)) => if key == frame or key == attempt { chosen = plan }
    }
  }

  chosen
}

// The last of the plans is for all later times.
fn take_turn(plans: Str, attempt: Str) -> Text {
  turns = plans.split('/').list()
  if turns.size == 1 { return plans }

  io.make_folders("/turns", durable: false)
  tally = io.open_to_write("/turns/{attempt}", durable: false)
  tally.add("+")
  turns[min(tally.size(), turns.size) - 1]
}

// Shows this process in /proc, under a keeper of its own.
fn show_cpu(used: Duration) {
  pid = Process.pid()
  io.make_folders("/proc/{pid}", durable: false)
  line = "{pid} (sh) R {pid + 1_000_000} 1 1 0 -1 0 0 0 0 0 {used.ms() / 10} 0 0 0"
  io.save("/proc/{pid}/stat", line, durable: false)
}

fn show_memory(resident_kb: Str) {
  io.make_folders("/proc/{Process.pid()}", durable: false)
  io.save("/proc/{Process.pid()}/status", "VmRSS:\t{resident_kb} kB\n", durable: false)
}

// Each second is shown as it begins, since the fake kernel has no total to give at the exit.
fn work(seconds: Int) {
  for second in 1..=seconds {
    show_cpu(1s * second)

    // Of two sleeps that end together the older wakes first, so the runner looks before the exit.
    _ = tasks.sleep(999ms)
    _ = tasks.sleep(1ms)
  }
}

fn work_on_gpu(seconds: Int) {
  for second in 0..=seconds {
    show_cpu(1s + 50ms * second)
    _ = tasks.sleep(1s)
  }
}

// Writes the two halves of a frame, each signed by the attempt, with the work in between.
fn render(plan: Str, output: Path, attempt: Str) -> u8 {
  if plan == "nothing" { return 0 }
  file = io.open_to_write(output, durable: false)
  file.add("{attempt} top, ")
  if plan == "black" { return 0 }
  if plan == "fail" {
    Log.line("out of licenses")
    return 3
  }

  match plan {
    "hang" => {
      work(1)
      Log.line("waiting for textures")
      _ = tasks.sleep(forever)
    }
    "spin" => work(Int.max_value())
    _ if plan.strip_prefix("gpu")?.to_int() is some(seconds) => work_on_gpu(seconds)
    else => work(plan.to_int() else panic("there's no plan {plan}"))
  }

  file.add("{attempt} bottom")
  0
}

fn check(output: Path) -> u8 {
  _ = tasks.sleep(1s)
  if io.read_text(output).ends_with("bottom") { 0 } else { 1 }
}

pub fn fake_shell(_program: Str) -> u8 {
  frame = variable("FRAME")
  attempt = "{frame}.{variable("ROUND")}{if variable("DUPLICATE") == "1" { "d" } else { "" }}"
  command = "{Env.args().last() else panic("there's a command")}"
  output = system.any_path(variable("OUTPUT"))
  {
    if command == "check" {
      check(output)
    } else if command == "stuck-check" {
      _ = tasks.sleep(forever)
      1
    } else {
      turn = take_turn(plan_for(command, frame, attempt), attempt)
      (plan, resident_kb) = turn.cut('@')
      show_memory(resident_kb else "100")
      render(plan, output, attempt)
    }
  } catch _ {
    74
  }
}
