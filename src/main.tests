// The helpers that the tests in end_to_end/ share. They run the real main on a simulated machine.
import server/scenarios { read_file, run_command, write_file }

pub fn with_pattern(text: Str, scene: fn()) {
  scenarios.run(main, autostart: false, files: [("pattern.txt", text)], scene)
}

// Returns what a command prints, without the last line break. It has to succeed.
pub fn output_of(command: Str) -> Text {
  result = run_command(command)
  expect result.stderr == "" and result.exit_code == 0
  result.stdout.trim_suffix("\n")
}

// Returns why a command is refused. It has to leave the progress as it was.
pub fn refusal_of(command: Str) -> Text {
  before = read_file("progress.json")
  result = run_command(command)
  expect result.stdout == "" and result.exit_code == 1
  expect read_file("progress.json") == before
  result.stderr.trim_prefix("colorwork: ").trim_suffix("\n")
}

// Runs commands that have to succeed.
pub fn run_all(commands: [Str]) {
  for command in commands { _ = output_of(command) }
}

// Returns what `yarn` prints after these commands, on a project that's not begun.
pub fn yarn_after(commands: [Str]) -> Text {
  write_file("progress.json", "\{}")
  run_all(commands)
  output_of("yarn")
}

// This makes a stitch of `sweater` weigh 0.1 g, since its body begins with 80 plain ones.
pub fn measure_moorit() {
  run_all(["weigh Moorit 25 2x25", "done body --through 2", "weigh Moorit 17 2x25g"])
}

// Finishes all that the yoke of `yoked` is joined from.
pub fn finish_sources() {
  run_all(["done body --through 5", "done left --through 5", "done right --through 5"])
}

pub const undo_join = "but yoke is begun. Unravel yoke to round 0 first, which undoes the join"
