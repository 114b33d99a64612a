// Saving, when files are damaged, commands run at the same time or the machine fails.
import server/scenarios {
  check_all_or_nothing, check_concurrent, read_file, run_command, write_file,
}
import ../main { finish_sources, measure_moorit, output_of, refusal_of, run_all, with_pattern }
import ./patterns { collared, cuffs, sweater }

test "damaged progress is reported and left alone" with scenarios {
  with_pattern(sweater, () => {
    cut_short = each(`{"pieces":`, `{"pieces":{"left":[{"place":{"pattern_round":1,"chart_row":{`)
    write_file("progress.json", cut_short)
    result = run_command("done left")
    expect result.exit_code == 2 and result.stderr.contains("progress.json can't be read")
    expect result.stdout == "" and read_file("progress.json") == cut_short
  })
}

// Edits the saved progress by hand.
fn alter_progress(before: Str, after: Str) {
  saved = read_file("progress.json") else panic("the file is there")
  expect saved.contains(before)
  write_file("progress.json", saved.replace(before, after))
}

test "a saved change on round 0 is reported as damage" with scenarios {
  with_pattern(sweater, () => {
    run_all(["change body note x", "done body --through 5"])
    alter_progress(`"round":1`, `"round":0`)
    result = run_command("changes")
    expect result.exit_code == 2 and result.stderr.contains("progress.json can't be read")
  })
}

// Changes one byte of a file, or cuts the file off there.
fn damage(path: Str, position: u16, new_byte: u8?) {
  var contents = (read_file(path) else panic("the file is there")).into_bytes()
  index = Int(position) % contents.size
  if new_byte is some(byte) { contents[index] = byte } else { contents.truncate(index) }
  write_file(path, contents)
}

test "a damaged file never makes a command panic" (is_pattern: Bool, position: u16, new_byte: u8?)
    with scenarios {
  with_pattern(sweater, () => {
    measure_moorit()
    run_all([
      "change left use Fawn for Moorit",
      "change left increase 1 at end --round 2",
      "done left",
    ])
    damage(if is_pattern { "pattern.txt" } else { "progress.json" }, position, new_byte)
    for command in ["changes", "done left", "yarn", "unravel left 0", "forget 2"] {
      expect run_command(command).exit_code <= 2
    }
  })
}

test "a damaged file never makes a join panic" (is_pattern: Bool, position: u16, new_byte: u8?)
    with scenarios {
  with_pattern(collared, () => {
    finish_sources()
    _ = output_of("done yoke")
    damage(if is_pattern { "pattern.txt" } else { "progress.json" }, position, new_byte)
    late_change = "change left skip shaping --round 2"
    for command in [
      "status",
      late_change,
      "unravel body 4",
      "change collar note x",
      "unravel yoke 0",
    ] {
      expect run_command(command).exit_code <= 2
    }
  })
}

const largest_size = "72057594037927936"

test "weighings that are too large to multiply are refused, and can be taken back" with scenarios {
  with_pattern(sweater, () => {
    measure_moorit()
    alter_progress(`"lengths_knitted":320`, `"lengths_knitted":` + largest_size)
    expect refusal_of("next body")
      == "the weighings are too large to project Moorit from. Take one back with unweigh"
    expect refusal_of("change body increase 1 at end in panel 1 --round 1")
      == "the weighings are too large to recount. Take one back with unweigh"
    run_all(["unweigh Moorit", "next body"])
  })
}

test "a saved recount or stamp that's too large is refused, and can be taken back" with scenarios {
  with_pattern(cuffs, () => {
    run_all([
      "done left",
      "weigh Fawn 40",
      "change left increase 1 at end --round 1",
      "unravel left 0",
    ])
    alter_progress(`"added":4`, `"added":-` + largest_size)
    alter_progress(`"stamp":0`, `"stamp":` + largest_size)
    for command in ["forget 1", "done left"] {
      expect refusal_of(command).ends_with("Take one back with unweigh")
    }

    run_all(["unweigh Fawn", "forget 1", "done left"])
  })
}

test "a change is refused if there's no number left for it" with scenarios {
  with_pattern(sweater, () => {
    _ = output_of("change body note x")
    alter_progress(`"number":1`, `"number":` + largest_size)
    expect refusal_of("change body note y") == "no change can be numbered after {largest_size}"
  })
}

test "no saved number makes a command panic, however large or small" with scenarios {
  set_time_limit(120s)
  with_pattern(sweater, () => {
    measure_moorit()
    run_all([
      "weigh Fawn 20",
      "change left increase 1 at end in panel 1",
      "change left note x --round 2",
      "done left",
    ])
    number = each("0", "10000", "1000000", "4294967295", largest_size, "-9223372036854775808")
    parts = (read_file("progress.json") else "").split(':').map(part => copy part)
    for at, part in parts {
      if not part[0].is_digit() { continue }
      var damaged = copy parts
      damaged[at] = number + part[part.skip(0, ascii_set("0123456789."))..]
      write_file("progress.json", damaged.join(":"))
      for command in [
        "changes",
        "change body note y",
        "change body increase 1 at end in panel 1 --round 2",
        "weigh Moorit 1",
        "unravel body 1",
        "forget 2",
      ] {
        expect run_command(command).exit_code <= 2
      }
    }
  })
}

table Concurrent | arguments: Str {
  status         | "status"
  done_left      | "done left"
  unravel        | "unravel left 0"
  change         | "change left add 1 round"
  weigh          | "weigh Fawn 25"
  done_body      | "done body"
}

test "two commands at once act as if one ran after the other" (
  first: Concurrent,
  second: Concurrent,
) with scenarios {
  with_pattern(sweater, () => check_concurrent(first.arguments, second.arguments))
}

test "whatever fails, the place is the old one or the new one" with scenarios {
  set_time_limit(120s)
  with_pattern(sweater, () => {
    _ = output_of("done body")
    command = each(
      "done left --through 3",
      "unravel body 0",
      "change left add 1 round",
      "change body increase 1 at end in each panel --round 1",
      "weigh x 25",
    )
    check_all_or_nothing(command, reads: ["status", "changes", "yarn"])
  })
}
