// Compares the lists and warnings that the commands print with the model's.
import ../model/knitter { Knitter, is_miss }
import ../model/sweater { Part }
import ./folder { Folder }
import ./printed_round { expect_round }

// Runs the commands that only report, and compares what they print with the model.
pub fn expect_reports(model: Knitter, edit folder: Folder) {
  can_finish = model.can_finish()
  if can_finish {
    expect folder.attempt(:yarn) == model.verdicts().join("")
    expect_list_of_changes(folder.attempt(:changes) else "", model)
    if model.sweater.yoke is not none {
      status = folder.attempt(:status) else ""
      expect status.contains("waiting") == not model.awaited(:yoke).is_empty()
      expect_cut_offs(status, model)
    }
  }

  warnings = if can_finish { model.warnings() } else { "" }
  for part in model.sweater.parts() {
    printed = folder.attempt(:next(part.name))
    expect (printed is not none) == can_finish
    rounds = model.rounds(part) else continue
    text = printed else continue
    expect warnings_in(text) == warnings
    done = model.done(part)
    awaited = model.awaited(part).map(source => source.name).join(", ")
    if not awaited.is_empty() {
      expect text == "{part.name} is waiting for {awaited}.\n{warnings}"
    } else if done == rounds.size {
      expect text.starts_with("{part.name} is finished")
    } else {
      expect text.starts_with("{part.name}, round {done + 1} of {rounds.size}:")
      expect_round(text, rounds[done])
    }
  }
}

fn warnings_in(printed: Str) -> Str { printed[printed.find_bytes("Warning") else printed.size..] }

fn expect_list_of_changes(printed: Str, model: Knitter) {
  standings = model.standings()
  var lines = List<Text>()
  for meant in model.meant {
    lines.push("Change {meant.number} on {meant.part.name}, round {meant.round}: ")
    for part in Part.all {
      standing = standings.get((meant.number, part)) else continue
      lines.push("  {part.name} {standing}")
    }
  }

  if lines.is_empty() { lines.push("No changes") }
  expect_beginnings(printed.lines(), lines)
}

pub fn expect_new_misses(printed: Str, before: Knitter, after: Knitter) {
  (was, now) = (before.standings(), after.standings())
  var warnings = List<Text>()
  for meant in before.meant {
    for part in Part.all {
      key = (meant.number, part)
      if is_miss(now.get(key) else "") and not is_miss(was.get(key) else "") {
        warnings.push(
          "Warning: change {meant.number} now misses {part.name} (round {meant.round}: "
        )
      }
    }
  }

  expect_beginnings(printed.lines().filter(line => line.contains("misses")), warnings)
}

pub fn expect_new_ends(printed: Str, named: Part, before: Knitter, after: Knitter) {
  var lines = List<Text>()
  for part in after.sweater.parts().filter(part => part == named or part is :yoke) {
    (was, now) = (before.final_stitches(part), after.final_stitches(part))
    if was != now {
      lines.push("  This takes {part.name}'s last round from {was} to {now} stitch")
    }
  }

  expect_beginnings(printed.lines().filter(line => line.contains("This takes")), lines)
}

pub fn expect_cut_offs(printed: Str, model: Knitter) {
  cut_offs = model.cut_offs()
  expect printed.ends_with(cut_offs + model.warnings())
  expect printed.count("cut off") == cut_offs.count("cut off")
}

fn expect_beginnings(lines: [Str], beginnings: [Text]) {
  expect lines.size == beginnings.size
  for at, line in lines { expect line.starts_with(beginnings[at]) }
}
