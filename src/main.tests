// These tests run the real main on a simulated machine.
import server/scenarios {
  CommandResult, check_all_or_nothing, check_concurrent, read_file, run_command, write_file,
}
import ./end_to_end/patterns {
  checked_hat, collared, crown, cuffs, example, shaped_cuffs, sweater, trees, yoked,
}

pub fn with_pattern(text: Str, scene: fn()) {
  scenarios.run(main, autostart: false, files: [("pattern.txt", text)], scene)
}

// Returns what a command prints, without the last line break. It has to succeed.
pub fn output_of(command: Str) -> Text {
  result = run_command(command)
  expect result.stderr == "" and result.exit_code == 0
  result.stdout.trim_suffix("\n")
}

// Returns why a command is refused. It has to leave the progress as it was.
pub fn refusal_of(command: Str) -> Text {
  before = read_file("progress.json")
  result = run_command(command)
  expect result.stdout == "" and result.exit_code == 1
  expect read_file("progress.json") == before
  result.stderr.trim_prefix("colorwork: ").trim_suffix("\n")
}

// Runs commands that have to succeed.
pub fn run_all(commands: [Str]) {
  for command in commands { _ = output_of(command) }
}

// Returns what `yarn` prints after these commands, on a project that's not begun.
pub fn yarn_after(commands: [Str]) -> Text {
  write_file("progress.json", "\{}")
  run_all(commands)
  output_of("yarn")
}

// Edits the saved progress by hand.
fn alter_progress(before: Str, after: Str) {
  saved = read_file("progress.json") else panic("the file is there")
  expect saved.contains(before)
  write_file("progress.json", saved.replace(before, after))
}

// The first two rounds of `sweater`'s body are 80 plain stitches, so this makes a stitch weigh 0.1
// g.
pub fn measure_moorit() {
  run_all(["weigh Moorit 25 2x25", "done body --through 2", "weigh Moorit 17 2x25g"])
}

// Finishes all that the yoke of `yoked` is joined from.
pub fn finish_sources() {
  run_all(["done body --through 5", "done left --through 5", "done right --through 5"])
}

pub const undo_join = "but yoke is begun. Unravel yoke to round 0 first, which undoes the join"

test "a late change has its yarn counted afresh" with scenarios {
  with_pattern(trees, () => {
    run_all(["weigh Fawn 20", "done left --through 2", "weigh Fawn 16", "done left --through 6"])
    expect output_of("change left increase 4 at end --round 4 --only") == """
      Change 1 on left, round 4: increase 4 at end
        left has it.
        This takes left's last round from 15 to 19 stitches.
      left, round 7 of 8: tree row 1
        8 times: k1 Fawn, k1 Moorit
        k1 Fawn
        (17 stitches)
      Warning: Fawn will be about 16.1 g short (7 g left, 23.1 g needed).
        Still to knit: left 6.8 g, right 16.3 g
      """
  })
}

test "weighings project the same after a late change as after one that's made in time"
    with scenarios {
  with_pattern(trees, () => {
    change = "change left {each("increase 9 at end", "decrease 5 at start")} --round 3 --only"
    sittings: List<Str> = [
      "weigh Fawn 30",
      "done left --through 2",
      "weigh Fawn 27",
      "done left --through 5",
      "weigh Fawn 21",
      "weigh Moorit 9",
      "done right --through 4",
      "done left",
      "weigh Fawn 15",
      "done right",
    ]

    late = each(4..=sittings.size)
    expect yarn_after(sittings[..late] + [change[..]] + sittings[late..])
      == yarn_after([change[..]] + sittings)
  })
}

test "a slip can still be corrected after a late change" with scenarios {
  with_pattern(cuffs, () => {
    run_all(["weigh Fawn 50", "done left --through 2", "weigh Fawn 4"])
    _ = output_of("change left increase 10 at end --round 2 --only")
    expect output_of("weigh Fawn 40") == """
      You have 40 g of Fawn in all.
      This corrects the weighing of 4 g. A weighing has to list every ball.
      Warning: Fawn will be about 48 g short (40 g left, 88 g needed).
        Still to knit: left 48 g, right 40 g
      """
  })
}

test "a late change leaves a weighing of smaller rounds that were unraveled" with scenarios {
  with_pattern(cuffs, () => {
    run_all(["weigh Fawn 50", "done left --through 2", "weigh Fawn 40", "unravel left 0"])
    printed = output_of("yarn")
    run_all(["change left increase 90 at end --only", "done left --through 2"])
    run_all(["change left decrease 90 at end --round 1 --only", "unravel left 0"])
    expect output_of("yarn") == printed
  })
}

test "a late change that's forgotten no longer counts in the yarn" with scenarios {
  with_pattern(example, () => {
    slip: Str = "change body increase 40 evenly in each panel --round 15"
    run_all(["weigh Fawn 160", "done body --through 60"])
    run_all(
      each(
        ["weigh Fawn 110", slip, "yarn"],
        ["weigh Fawn 11", "weigh Fawn 110", slip],
        ["weigh Fawn 11", slip, "weigh Fawn 110"],
      )
    )
    run_all(["unravel body 14", "forget 1", "done body --through 60"])
    expect output_of("yarn").contains("Fawn will be about 12 g short (110 g left, 122 g needed)")
  })
}

test "forgetting a late change leaves other changes' recounts, and a later weighing's count"
    with scenarios {
  with_pattern(cuffs, () => {
    run_all(["weigh Fawn 50", "done left --through 2", "weigh Fawn 40"])
    run_all(["change left increase 5 at end --round 2", "done left", "weigh Fawn 30"])
    run_all(["change left increase 10 at end --round 1", "unravel left 1", "forget 1", "done left"])

    // That's 20 g for 100 stitches, and then 10 g for the 60 that are on the needles.
    expect output_of("yarn").contains("(38 g left, 108 g needed)")
    _ = output_of("unweigh Fawn")
    expect output_of("yarn").contains("(40 g left, 90 g needed)")
  })
}

test "forgetting can't leave a weighing with less than nothing knitted" with scenarios {
  with_pattern(cuffs, () => {
    run_all(["weigh Fawn 50", "done left --through 2", "weigh Fawn 40"])
    printed = output_of("yarn")
    run_all([
      "change left increase 90 at end --round 1",
      "change left decrease 90 at end --round 1",
    ])
    run_all(["unravel left 0", "change left increase 80 at end"])
    expect refusal_of("forget 1")
      == "another late change took off yarn that change 1 added to a weighing. Forget that one first"
    run_all(["forget 2", "forget 1", "forget 3", "done left --through 2"])
    expect output_of("yarn") == printed
  })
}

test "a late change leaves a weighing of rounds that have since been knitted again" with scenarios {
  with_pattern(example, () => {
    (change, knit) =
      ("change body increase 24 evenly in each panel --round 15", "done body --through 60")
    run_all(["weigh Fawn 185", knit, "weigh Fawn 135", "unravel body 14"])
    run_all(each([change, knit], [knit, change]))
    expect output_of("yarn").contains("about 14.9 g short (126.3 g left, 141.2 g needed)")
  })
}

test "a weighing is recounted if only rounds after the late change's were knitted again"
    with scenarios {
  with_pattern(cuffs, () => {
    change = "change left increase 10 at end --round 2"
    sittings: List<Str> = [
      "weigh Fawn 50",
      "done left --through 4",
      "done right",
      "weigh Fawn 40",
      "unravel left 2",
      "unravel right 0",
      "done left --through 5",
    ]
    expect yarn_after(sittings + [change]) == yarn_after([change] + sittings)
  })
}

test "a weighing isn't recounted by rounds that now hold more than it counted in all"
    with scenarios {
  with_pattern(cuffs, () => {
    run_all(["weigh Fawn 50", "done left --through 2", "weigh Fawn 40", "unravel left 1"])
    run_all(["change left increase 90 at end --only", "done left"])
    expect output_of("change left decrease 9 at end --round 1 --only").ends_with("right 50 g")
  })
}

test "forgetting a change undoes its recount for each piece, and keeps a correction between them"
    with scenarios {
  with_pattern(cuffs, () => {
    start: List<Str> = ["weigh Fawn 50", "done left", "done right", "weigh Fawn 4"]
    end: List<Str> = ["unravel left 0", "unravel right 0"]
    slips: List<Str> = [
      "change left increase 5 at end --round 1",
      "weigh Fawn 40",
      "change right increase 5 at end --round 1",
    ]
    expect yarn_after(start + slips + end + ["forget 1"]) == yarn_after(start + [slips[1]] + end)
  })
}

// Changes one byte of a file, or cuts the file off there.
fn damage(path: Str, position: u16, new_byte: u8?) {
  var contents = (read_file(path) else panic("the file is there")).into_bytes()
  index = Int(position) % contents.size
  if new_byte is some(byte) { contents[index] = byte } else { contents.truncate(index) }
  write_file(path, contents)
}

test "a damaged file never makes a command panic" (is_pattern: Bool, position: u16, new_byte: u8?)
    with scenarios {
  with_pattern(sweater, () => {
    measure_moorit()
    run_all([
      "change left use Fawn for Moorit",
      "change left increase 1 at end --round 2",
      "done left",
    ])
    damage(if is_pattern { "pattern.txt" } else { "progress.json" }, position, new_byte)
    for command in ["changes", "done left", "yarn", "unravel left 0", "forget 2"] {
      expect run_command(command).exit_code <= 2
    }
  })
}

test "a damaged file never makes a join panic" (is_pattern: Bool, position: u16, new_byte: u8?)
    with scenarios {
  with_pattern(collared, () => {
    finish_sources()
    _ = output_of("done yoke")
    damage(if is_pattern { "pattern.txt" } else { "progress.json" }, position, new_byte)
    late_change = "change left skip shaping --round 2"
    for command in [
      "status",
      late_change,
      "unravel body 4",
      "change collar note x",
      "unravel yoke 0",
    ] {
      expect run_command(command).exit_code <= 2
    }
  })
}

test "damaged progress is reported and left alone" with scenarios {
  with_pattern(sweater, () => {
    write_file("progress.json", `{"pieces":`)
    result = run_command("done left")
    expect result.exit_code == 2 and result.stderr.contains("progress.json can't be read")
    expect read_file("progress.json") == `{"pieces":`
  })
}

test "a saved change on round 0 is reported as damage" with scenarios {
  with_pattern(sweater, () => {
    run_all(["change body note x", "done body --through 5"])
    alter_progress(`"round":1`, `"round":0`)
    result = run_command("changes")
    expect result.exit_code == 2 and result.stderr.contains("progress.json can't be read")
  })
}

const largest_size = "72057594037927936"

test "weighings that are too large to multiply are refused, and can be taken back" with scenarios {
  with_pattern(sweater, () => {
    measure_moorit()
    alter_progress(`"lengths_knitted":320`, `"lengths_knitted":` + largest_size)
    expect refusal_of("next body")
      == "the weighings are too large to project Moorit from. Take one back with unweigh"
    expect refusal_of("change body increase 1 at end in panel 1 --round 1")
      == "the weighings are too large to recount. Take one back with unweigh"
    run_all(["unweigh Moorit", "next body"])
  })
}

test "a saved recount or stamp that's too large is refused, and can be taken back" with scenarios {
  with_pattern(cuffs, () => {
    run_all([
      "done left",
      "weigh Fawn 40",
      "change left increase 1 at end --round 1",
      "unravel left 0",
    ])
    alter_progress(`"added":4`, `"added":-` + largest_size)
    alter_progress(`"stamp":0`, `"stamp":` + largest_size)
    for command in ["forget 1", "done left"] {
      expect refusal_of(command).ends_with("Take one back with unweigh")
    }

    run_all(["unweigh Fawn", "forget 1", "done left"])
  })
}

test "a change is refused if there's no number left for it" with scenarios {
  with_pattern(sweater, () => {
    _ = output_of("change body note x")
    alter_progress(`"number":1`, `"number":` + largest_size)
    expect refusal_of("change body note y") == "no change can be numbered after {largest_size}"
  })
}

test "no saved number makes a command panic, however large or small" with scenarios {
  set_time_limit(120s)
  with_pattern(sweater, () => {
    measure_moorit()
    run_all([
      "weigh Fawn 20",
      "change left increase 1 at end in panel 1",
      "change left note x --round 2",
      "done left",
    ])
    number = each("0", "10000", "1000000", "4294967295", largest_size, "-9223372036854775808")
    parts = (read_file("progress.json") else "").split(':').map(part => copy part)
    for at, part in parts {
      if not part[0].is_digit() { continue }
      var damaged = copy parts
      damaged[at] = number + part[part.skip(0, ascii_set("0123456789."))..]
      write_file("progress.json", damaged.join(":"))
      for command in [
        "changes",
        "change body note y",
        "change body increase 1 at end in panel 1 --round 2",
        "weigh Moorit 1",
        "unravel body 1",
        "forget 2",
      ] {
        expect run_command(command).exit_code <= 2
      }
    }
  })
}

table Concurrent | arguments: Str {
  status         | "status"
  done_left      | "done left"
  unravel        | "unravel left 0"
  change         | "change left add 1 round"
  weigh          | "weigh Fawn 25"
  done_body      | "done body"
}

test "two commands at once act as if one ran after the other" (
  first: Concurrent,
  second: Concurrent,
) with scenarios {
  with_pattern(sweater, () => check_concurrent(first.arguments, second.arguments))
}

test "whatever fails, the place is the old one or the new one" with scenarios {
  set_time_limit(120s)
  with_pattern(sweater, () => {
    _ = output_of("done body")
    command = each(
      "done left --through 3",
      "unravel body 0",
      "change left add 1 round",
      "change body increase 1 at end in each panel --round 1",
      "weigh x 25",
    )
    check_all_or_nothing(command, reads: ["status", "changes", "yarn"])
  })
}
