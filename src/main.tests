// These tests run the real main on a simulated machine.
import server/scenarios {
  CommandResult, check_all_or_nothing, check_concurrent, read_file, run_command, write_file,
}
import ./end_to_end/older_files { older_changes, older_trees }
import ./end_to_end/patterns {
  checked_hat, collared, crown, cuffs, example, shaped_cuffs, sweater, trees, yoked,
}

pub fn with_pattern(text: Str, scene: fn()) {
  scenarios.run(main, autostart: false, files: [("pattern.txt", text)], scene)
}

// Returns what a command prints, without the last line break. It has to succeed.
pub fn output_of(command: Str) -> Text {
  result = run_command(command)
  expect result.stderr == "" and result.exit_code == 0
  result.stdout.trim_suffix("\n")
}

// Returns why a command is refused. It has to leave the progress as it was.
pub fn refusal_of(command: Str) -> Text {
  before = read_file("progress.json")
  result = run_command(command)
  expect result.stdout == "" and result.exit_code == 1
  expect read_file("progress.json") == before
  result.stderr.trim_prefix("colorwork: ").trim_suffix("\n")
}

// Runs commands that have to succeed.
pub fn run_all(commands: [Str]) {
  for command in commands { _ = output_of(command) }
}

// Returns what `yarn` prints after these commands, on a project that's not begun.
pub fn yarn_after(commands: [Str]) -> Text {
  write_file("progress.json", "\{}")
  run_all(commands)
  output_of("yarn")
}

// Edits the saved progress by hand.
fn alter_progress(before: Str, after: Str) {
  saved = read_file("progress.json") else panic("the file is there")
  expect saved.contains(before)
  write_file("progress.json", saved.replace(before, after))
}

// The first two rounds of `sweater`'s body are 80 plain stitches, so this makes a stitch weigh 0.1
// g.
pub fn measure_moorit() {
  run_all(["weigh Moorit 25 2x25", "done body --through 2", "weigh Moorit 17 2x25g"])
}

// Finishes all that the yoke of `yoked` is joined from.
pub fn finish_sources() {
  run_all(["done body --through 5", "done left --through 5", "done right --through 5"])
}

pub const undo_join = "but yoke is begun. Unravel yoke to round 0 first, which undoes the join"

test "a change can be recorded on a round that's knitted, and is then like any other"
    with scenarios {
  with_pattern(trees, () => {
    _ = output_of("done left --through 6")
    expect output_of("change left skip shaping --round 5") == """
      Change 1 on left, round 5: skip shaping
        left has it.
        right will have it, for 8 rounds in all, ending with 13 stitches.
        This takes left's last round from 15 to 13 stitches.
      left, round 7 of 8: tree row 1
        5 times: k1 Moorit, k1 Fawn
        k1 Moorit
        (11 stitches)
      """
    expect refusal_of("forget 1") == "change 1 is knitted into left. Unravel left to round 4 first"
    expect output_of("unravel left 4") == """
      Unraveled left to round 4.
      left, round 5 of 8: tree row 2
        Change 1: skip shaping
        k3 Fawn, k1 Moorit, k3 Fawn, k1 Moorit, k3 Fawn
        (11 stitches)
      """
    expect output_of("forget 1") == "Forgot change 1."
  })
}

test "a late change leaves a like piece as it was knitted, and brings no other change with it"
    with scenarios {
  with_pattern(trees, () => {
    run_all(["done left --through 8", "done right --through 6"])
    expect output_of("change left decrease 1 at start --round 3") == """
      Change 1 on left, round 3: decrease 1 at start
        left has it.
        right was knitted without it. To match, unravel right to round 2.
        This takes left's last round from 15 to 14 stitches.
      left is finished: 8 rounds, ending with 14 stitches.
      """
    expect output_of("change right increase 2 at end --round 2 --only") == """
      Change 2 on right, round 2: increase 2 at end
        right has it.
        This takes right's last round from 15 to 17 stitches.
      right, round 7 of 8: tree row 1
        7 times: k1 Fawn, k1 Moorit
        k1 Fawn
        (15 stitches)
      """
  })
}

test "a late change saves the same as one that's made in time" with scenarios {
  with_pattern(trees, () => {
    (words, round) = each(
      ("increase 3 evenly", 1),
      ("skip shaping", 2),
      ("decrease 2 at start", 4),
      ("note smaller needles", 3),
      ("increase 1 at both ends", 7),
    )
    change = "change left {words} --round {round}"
    knit = "done left --through {each(7, 9)}"
    run_all(["change left add 1 round --round 4", "change left use Fawn for Moorit --round 6"])
    start = read_file("progress.json") else panic("the file is there")
    run_all([change, knit])
    in_time = read_file("progress.json")
    write_file("progress.json", start)
    run_all([knit, change])
    expect read_file("progress.json") == in_time
  })
}

test "a late change has its yarn counted afresh" with scenarios {
  with_pattern(trees, () => {
    run_all(["weigh Fawn 20", "done left --through 2", "weigh Fawn 16", "done left --through 6"])
    expect output_of("change left increase 4 at end --round 4 --only") == """
      Change 1 on left, round 4: increase 4 at end
        left has it.
        This takes left's last round from 15 to 19 stitches.
      left, round 7 of 8: tree row 1
        8 times: k1 Fawn, k1 Moorit
        k1 Fawn
        (17 stitches)
      Warning: Fawn will be about 16.1 g short (7 g left, 23.1 g needed).
        Still to knit: left 6.8 g, right 16.3 g
      """
  })
}

test "weighings project the same after a late change as after one that's made in time"
    with scenarios {
  with_pattern(trees, () => {
    change = "change left {each("increase 9 at end", "decrease 5 at start")} --round 3 --only"
    sittings: List<Str> = [
      "weigh Fawn 30",
      "done left --through 2",
      "weigh Fawn 27",
      "done left --through 5",
      "weigh Fawn 21",
      "weigh Moorit 9",
      "done right --through 4",
      "done left",
      "weigh Fawn 15",
      "done right",
    ]

    late = each(4..=sittings.size)
    expect yarn_after(sittings[..late] + [change[..]] + sittings[late..])
      == yarn_after([change[..]] + sittings)
  })
}

test "a slip can still be corrected after a late change" with scenarios {
  with_pattern(cuffs, () => {
    run_all(["weigh Fawn 50", "done left --through 2", "weigh Fawn 4"])
    _ = output_of("change left increase 10 at end --round 2 --only")
    expect output_of("weigh Fawn 40") == """
      You have 40 g of Fawn in all.
      This corrects the weighing of 4 g. A weighing has to list every ball.
      Warning: Fawn will be about 48 g short (40 g left, 88 g needed).
        Still to knit: left 48 g, right 40 g
      """
  })
}

test "a late change leaves a weighing of smaller rounds that were unraveled" with scenarios {
  with_pattern(cuffs, () => {
    run_all(["weigh Fawn 50", "done left --through 2", "weigh Fawn 40", "unravel left 0"])
    printed = output_of("yarn")
    run_all(["change left increase 90 at end --only", "done left --through 2"])
    run_all(["change left decrease 90 at end --round 1 --only", "unravel left 0"])
    expect output_of("yarn") == printed
  })
}

test "a late note keeps the counts of a chart that has been redrawn" with scenarios {
  with_pattern(trees, () => {
    run_all(["weigh Fawn 20", "done left --through 2", "weigh Fawn 16", "done left --through 6"])
    write_file("pattern.txt", trees.replace(". x . .", "x x x x"))
    printed = output_of("yarn")
    _ = output_of("change left note tight --round 3")
    expect output_of("yarn") == printed
  })
}

test "a late change is refused if it doesn't fit its round, or leaves one that can't be worked"
    with scenarios {
  with_pattern("{trees}\n{crown}", () => {
    _ = output_of("done hat --through {each(3, 6)}")
    expect refusal_of("change hat decrease 3 at start --round 3")
      == "hat, round 5: the shaping would leave no stitches"
    expect refusal_of("change hat decrease 9 at end --round 2")
      == "hat, round 2: the shaping would leave no stitches"
    expect refusal_of("change hat increase 2 evenly --round 2")
      .starts_with("hat, round 2: shaping evenly would break the motifs")
    expect refusal_of("change hat skip shaping --round 1")
      == "hat has no shaping to skip on round 1"
    expect refusal_of("change hat skip shaping --round 6")
      == "hat has no shaping to skip on round 6"
  })
}

test "rounds and yarns can't be changed late" with scenarios {
  with_pattern("{trees}\n{crown}", () => {
    change = each(
      "add 2 rounds --round 3",
      "skip 1 round --round 3",
      "use Fawn for Moorit --round 3",
      "note x --round 0",
      "skip shaping --round=-1",
    )
    _ = output_of("done hat --through 3")
    expect refusal_of("change hat {change}") == "hat has rounds 4 to 6 left to knit"
    _ = output_of("done hat --through 6")
    expect refusal_of("change hat {change}") == "hat is finished"
  })
}

test "a late change can't alter the stitches that a begun join was knitted into" with scenarios {
  with_pattern(yoked, () => {
    finish_sources()
    _ = output_of("done yoke")
    change = "change left increase 1 at start --round 4 --only"
    expect refusal_of(change) == "that would alter how left ends, {undo_join}"
    _ = output_of("unravel yoke 0")
    expect output_of(change).contains("This takes yoke's last round from 19 to 20 stitches.")
    expect output_of("next yoke").contains("7 from left, holding its first 1 and last 2")
    expect refusal_of("change right skip shaping --round 2")
      == "yoke, round 2: the shaping would leave no stitches in panel 4"
  })
}

test "a late change that leaves a begun join as it was is recorded" with scenarios {
  with_pattern(collared, () => {
    finish_sources()
    _ = output_of("done yoke --through 4")
    printed = output_of("done collar")
    run_all(["change left note x --round 4", "change yoke increase 1 at end in panel 1 --round 1"])
    expect output_of("next collar") == printed
    expect refusal_of("change yoke skip shaping --round 2")
      .starts_with("that would alter how yoke ends, but collar is begun")
  })
}

test "a late change that's forgotten no longer counts in the yarn" with scenarios {
  with_pattern(example, () => {
    slip: Str = "change body increase 40 evenly in each panel --round 15"
    run_all(["weigh Fawn 160", "done body --through 60"])
    run_all(
      each(
        ["weigh Fawn 110", slip, "yarn"],
        ["weigh Fawn 11", "weigh Fawn 110", slip],
        ["weigh Fawn 11", slip, "weigh Fawn 110"],
      )
    )
    run_all(["unravel body 14", "forget 1", "done body --through 60"])
    expect output_of("yarn").contains("Fawn will be about 12 g short (110 g left, 122 g needed)")
  })
}

test "forgetting a late change leaves other changes' recounts, and a later weighing's count"
    with scenarios {
  with_pattern(cuffs, () => {
    run_all(["weigh Fawn 50", "done left --through 2", "weigh Fawn 40"])
    run_all(["change left increase 5 at end --round 2", "done left", "weigh Fawn 30"])
    run_all(["change left increase 10 at end --round 1", "unravel left 1", "forget 1", "done left"])

    // That's 20 g for 100 stitches, and then 10 g for the 60 that are on the needles.
    expect output_of("yarn").contains("(38 g left, 108 g needed)")
    _ = output_of("unweigh Fawn")
    expect output_of("yarn").contains("(40 g left, 90 g needed)")
  })
}

test "forgetting can't leave a weighing with less than nothing knitted" with scenarios {
  with_pattern(cuffs, () => {
    run_all(["weigh Fawn 50", "done left --through 2", "weigh Fawn 40"])
    printed = output_of("yarn")
    run_all([
      "change left increase 90 at end --round 1",
      "change left decrease 90 at end --round 1",
    ])
    run_all(["unravel left 0", "change left increase 80 at end"])
    expect refusal_of("forget 1")
      == "another late change took off yarn that change 1 added to a weighing. Forget that one first"
    run_all(["forget 2", "forget 1", "forget 3", "done left --through 2"])
    expect output_of("yarn") == printed
  })
}

test "a late change leaves a weighing of rounds that have since been knitted again" with scenarios {
  with_pattern(example, () => {
    (change, knit) =
      ("change body increase 24 evenly in each panel --round 15", "done body --through 60")
    run_all(["weigh Fawn 185", knit, "weigh Fawn 135", "unravel body 14"])
    run_all(each([change, knit], [knit, change]))
    expect output_of("yarn").contains("about 14.9 g short (126.3 g left, 141.2 g needed)")
  })
}

test "a weighing is recounted if only rounds after the late change's were knitted again"
    with scenarios {
  with_pattern(cuffs, () => {
    change = "change left increase 10 at end --round 2"
    sittings: List<Str> = [
      "weigh Fawn 50",
      "done left --through 4",
      "done right",
      "weigh Fawn 40",
      "unravel left 2",
      "unravel right 0",
      "done left --through 5",
    ]
    expect yarn_after(sittings + [change]) == yarn_after([change] + sittings)
  })
}

test "a weighing isn't recounted by rounds that now hold more than it counted in all"
    with scenarios {
  with_pattern(cuffs, () => {
    run_all(["weigh Fawn 50", "done left --through 2", "weigh Fawn 40", "unravel left 1"])
    run_all(["change left increase 90 at end --only", "done left"])
    expect output_of("change left decrease 9 at end --round 1 --only").ends_with("right 50 g")
  })
}

test "the same slip on both sleeves is one change" with scenarios {
  with_pattern(example, () => {
    run_all([
      "done left-sleeve --through 40",
      "done right-sleeve --through 40",
      "change left-sleeve increase 1 at end --round 27",
      "change right-sleeve increase 1 at end --round 27",
    ])

    expect output_of("changes") == """
      Change 1 on left-sleeve, round 27: increase 1 at end
        left-sleeve has it.
        right-sleeve has it.
      """
    printed = output_of("status")
    expect printed.count(" 56 ") == 2
    run_all(["unravel right-sleeve 26", "done right-sleeve --through 40"])
    expect output_of("status") == printed
  })
}

test "a piece gets the change that it was knitted without, however that's worded" with scenarios {
  with_pattern(trees, () => {
    run_all(["done left --through 6", "done right --through 6"])
    _ = output_of("change left increase 2 at end --round 3")
    words = each("increase 2 at end", "increase 2 at end --only", "increase 2 at end in each panel")
    expect output_of("change right {words} --round 3") == """
      Change 1 on left, round 3: increase 2 at end
        left has it.
        right has it.
        This takes right's last round from 15 to 17 stitches.
      right, round 7 of 8: tree row 1
        7 times: k1 Fawn, k1 Moorit
        k1 Fawn
        (15 stitches)
      """
  })
}

test "a piece gets the earliest change that it lacks, and after those a new one" with scenarios {
  with_pattern(cuffs, () => {
    change = "increase 1 at end --round 2"
    run_all(["done right --through 4", "change left {change}", "change left {change}"])
    for words in ["increase 1 at end --round 3", "increase 1 at end in panel 1 --round 2"] {
      expect output_of("change right {words}").lines()[0].contains(" on right, ")
    }

    for heading in ["Change 1 on left", "Change 2 on left", "Change 5 on right"] {
      expect output_of("change right {change}").starts_with(heading)
    }
  })
}

test "a change that a piece lacks is refused if that piece can't take it now" with scenarios {
  with_pattern(yoked, () => {
    finish_sources()
    run_all(["change left increase 1 at start --round 4", "done yoke"])
    expect refusal_of("change right increase 1 at start --round 4")
      == "that would alter how right ends, {undo_join}"
  })
}

test "forgetting a change undoes its recount for each piece, and keeps a correction between them"
    with scenarios {
  with_pattern(cuffs, () => {
    start: List<Str> = ["weigh Fawn 50", "done left", "done right", "weigh Fawn 4"]
    end: List<Str> = ["unravel left 0", "unravel right 0"]
    slips: List<Str> = [
      "change left increase 5 at end --round 1",
      "weigh Fawn 40",
      "change right increase 5 at end --round 1",
    ]
    expect yarn_after(start + slips + end + ["forget 1"]) == yarn_after(start + [slips[1]] + end)
  })
}

fn redrawn(piece: Str, round: Int) -> Text {
  "{piece}, round {round}: its chart has been redrawn since it was knitted. "
    + "To record this change, restore the chart, or unravel {piece} to round {round - 1}"
}

test "late shaping doesn't recolor the rounds of a chart that has been redrawn" with scenarios {
  with_pattern(example, () => {
    run_all(["weigh Madder 7", "done left-sleeve --through 24", "weigh Madder 6"])
    peerie = ". . o .\n  . o . o\n  . . o .\n  . . . ."
    swapped = example.replace(peerie, "o o . o\no . o .\no o . o\no o o o")
    write_file("pattern.txt", swapped)
    expect output_of("yarn").contains("Madder will be about 5.4 g short")
    change = "change left-sleeve increase 1 at end --round 10"
    expect refusal_of(change) == redrawn("left-sleeve", 15)

    write_file("pattern.txt", example)
    _ = output_of(change)
    write_file("pattern.txt", swapped)
    expect output_of("yarn").contains("Madder will be about 5.1 g short")
  })
}

test "only a redrawn round that's recounted, and has other counts, stops late shaping"
    with scenarios {
  with_pattern(trees.replace("x x x .", ". . . x"), () => {
    older_trees().write()
    for words in ["increase 1 at end --round 3", "skip shaping --round 5"] {
      expect refusal_of("change left {words}") == redrawn("left", 5)
    }

    run_all(["change left note tight --round 3", "change left increase 1 at end --round 6"])

    write_file("pattern.txt", checked_hat)
    _ = yarn_after(["done hat --through 4"])
    write_file("pattern.txt", checked_hat.replace("x .", ". x"))
    _ = output_of("change hat increase 2 at end --round 1")
  })
}

// Changes one byte of a file, or cuts the file off there.
fn damage(path: Str, position: u16, new_byte: u8?) {
  var contents = (read_file(path) else panic("the file is there")).into_bytes()
  index = Int(position) % contents.size
  if new_byte is some(byte) { contents[index] = byte } else { contents.truncate(index) }
  write_file(path, contents)
}

test "a damaged file never makes a command panic" (is_pattern: Bool, position: u16, new_byte: u8?)
    with scenarios {
  with_pattern(sweater, () => {
    measure_moorit()
    run_all([
      "change left use Fawn for Moorit",
      "change left increase 1 at end --round 2",
      "done left",
    ])
    damage(if is_pattern { "pattern.txt" } else { "progress.json" }, position, new_byte)
    for command in ["changes", "done left", "yarn", "unravel left 0", "forget 2"] {
      expect run_command(command).exit_code <= 2
    }
  })
}

test "a damaged file never makes a join panic" (is_pattern: Bool, position: u16, new_byte: u8?)
    with scenarios {
  with_pattern(collared, () => {
    finish_sources()
    _ = output_of("done yoke")
    damage(if is_pattern { "pattern.txt" } else { "progress.json" }, position, new_byte)
    late_change = "change left skip shaping --round 2"
    for command in [
      "status",
      late_change,
      "unravel body 4",
      "change collar note x",
      "unravel yoke 0",
    ] {
      expect run_command(command).exit_code <= 2
    }
  })
}

test "damaged progress is reported and left alone" with scenarios {
  with_pattern(sweater, () => {
    write_file("progress.json", `{"pieces":`)
    result = run_command("done left")
    expect result.exit_code == 2 and result.stderr.contains("progress.json can't be read")
    expect read_file("progress.json") == `{"pieces":`
  })
}

test "a saved change on round 0 is reported as damage" with scenarios {
  with_pattern(sweater, () => {
    run_all(["change body note x", "done body --through 5"])
    alter_progress(`"round":1`, `"round":0`)
    result = run_command("changes")
    expect result.exit_code == 2 and result.stderr.contains("progress.json can't be read")
  })
}

const largest_size = "72057594037927936"

test "weighings that are too large to multiply are refused, and can be taken back" with scenarios {
  with_pattern(sweater, () => {
    measure_moorit()
    alter_progress(`"lengths_knitted":320`, `"lengths_knitted":` + largest_size)
    expect refusal_of("next body")
      == "the weighings are too large to project Moorit from. Take one back with unweigh"
    expect refusal_of("change body increase 1 at end in panel 1 --round 1")
      == "the weighings are too large to recount. Take one back with unweigh"
    run_all(["unweigh Moorit", "next body"])
  })
}

test "a saved recount or stamp that's too large is refused, and can be taken back" with scenarios {
  with_pattern(cuffs, () => {
    run_all([
      "done left",
      "weigh Fawn 40",
      "change left increase 1 at end --round 1",
      "unravel left 0",
    ])
    alter_progress(`"added":4`, `"added":-` + largest_size)
    alter_progress(`"stamp":0`, `"stamp":` + largest_size)
    for command in ["forget 1", "done left"] {
      expect refusal_of(command).ends_with("Take one back with unweigh")
    }

    run_all(["unweigh Fawn", "forget 1", "done left"])
  })
}

test "a change is refused if there's no number left for it" with scenarios {
  with_pattern(sweater, () => {
    _ = output_of("change body note x")
    alter_progress(`"number":1`, `"number":` + largest_size)
    expect refusal_of("change body note y") == "no change can be numbered after {largest_size}"
  })
}

test "no saved number makes a command panic, however large or small" with scenarios {
  set_time_limit(120s)
  with_pattern(sweater, () => {
    measure_moorit()
    run_all([
      "weigh Fawn 20",
      "change left increase 1 at end in panel 1",
      "change left note x --round 2",
      "done left",
    ])
    number = each("0", "10000", "1000000", "4294967295", largest_size, "-9223372036854775808")
    parts = (read_file("progress.json") else "").split(':').map(part => copy part)
    for at, part in parts {
      if not part[0].is_digit() { continue }
      var damaged = copy parts
      damaged[at] = number + part[part.skip(0, ascii_set("0123456789."))..]
      write_file("progress.json", damaged.join(":"))
      for command in [
        "changes",
        "change body note y",
        "change body increase 1 at end in panel 1 --round 2",
        "weigh Moorit 1",
        "unravel body 1",
        "forget 2",
      ] {
        expect run_command(command).exit_code <= 2
      }
    }
  })
}

table Concurrent | arguments: Str {
  status         | "status"
  done_left      | "done left"
  unravel        | "unravel left 0"
  change         | "change left add 1 round"
  weigh          | "weigh Fawn 25"
  done_body      | "done body"
}

test "two commands at once act as if one ran after the other" (
  first: Concurrent,
  second: Concurrent,
) with scenarios {
  with_pattern(sweater, () => check_concurrent(first.arguments, second.arguments))
}

test "whatever fails, the place is the old one or the new one" with scenarios {
  set_time_limit(120s)
  with_pattern(sweater, () => {
    _ = output_of("done body")
    command = each(
      "done left --through 3",
      "unravel body 0",
      "change left add 1 round",
      "change body increase 1 at end in each panel --round 1",
      "weigh x 25",
    )
    check_all_or_nothing(command, reads: ["status", "changes", "yarn"])
  })
}
