// The tests in this folder run the real main on a simulated machine, where fake_renderer.tests
// plays the shell. These are the helpers that they share.
import server/scenarios {
  CommandResult, HostProcess, becomes_true, main_host, read_file, run_command, start_command,
}
import ../main
import ./fake_renderer { fake_shell }

pub fn with_workstation(scene: fn()) {
  scenarios.run(
    main.main,
    autostart: false,
    files: [("/proc/meminfo", "MemAvailable: 500 kB\n")],
    other_programs: fake_shell,
    scene,
  )
}

fn command(options: Str) -> Text { "--shot shot --name f# {options}" }

// Runs the program to its end, with frames that go to shot/f1, shot/f2 and so on.
pub fn run_shot(options: Str) -> CommandResult { run_command(command(options)) }

// Starts the same, and leaves it running.
pub fn start_shot(options: Str) -> HostProcess { start_command(command(options)) }

// Frame 2 hangs. Its duplicate starts after about 43 seconds, renders for 10 and is checked for 1.
pub fn start_race() -> HostProcess {
  process = start_shot("--frames 1-2 --slots 2 --render 10,2.1=hang --check check")
  expect becomes_true(1m, () => process.stderr().contains("being raced"))
  process
}

// Returns how many whole seconds pass before a run races a frame.
pub fn seconds_until_race(options: Str) -> Int {
  started = Clock.monotonic()
  process = start_shot(options)
  expect becomes_true(2m, () => process.stderr().contains("being raced"))
  elapsed = Clock.monotonic() - started
  expect process.wait_for_exit(1m) == 0
  elapsed.seconds()
}

pub fn paths_with(part: Str) -> List<Text> {
  main_host().edit_disk(disk => disk.files.keys().filter(path => path.contains(part)))
}

// Returns the attempt that each file in the shot folder came from, and checks that each is whole.
pub fn winners() -> Text {
  paths_with("shot/")
    .sorted()
    .map(path => {
      contents = read_file(path) else panic("it was just listed")
      attempt = contents.cut(' ').0
      expect contents == "{attempt} top, {attempt} bottom"
      copy attempt
    })
    .join(" ")
}

pub fn saved_report() -> Text? { read_file(try paths_with("/report.txt").first()) }

pub fn is_swept() -> Bool { paths_with("/scratch/").is_empty() }

// Returns the frames that have been given duplicates, in order.
pub fn raced_frames(log: Str) -> Text {
  log.lines().filter(line => line.ends_with("being raced")).map(line => line.cut('-').0).join(" ")
}

// Returns the attempts that had the outcome, in order.
pub fn attempts_that(outcome: Str, log: Str) -> Text {
  log.lines().filter_map(line => line.strip_suffix(": {outcome}")).join(" ").replace("-round1", "")
}
