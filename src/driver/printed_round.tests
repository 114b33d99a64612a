// Reads a printed round back, to compare it with the model's.
import ../model/sweater { Worked }

pub fn expect_round(printed: Str, worked: Worked) {
  panels = follow(printed)
  expect panels.map(panel => panel.map(stitch => stitch.0).join("")) == worked.colors
  expect panels.map(panel => panel.sum(stitch => stitch.1)) == worked.stitches_before
  for panel, stitches in panels {
    var used = 0
    for index, stitch in stitches {
      if worked.stitches_below[panel][index] is some(below) {
        expect used <= below < used + stitch.1
      }

      used += stitch.1
    }
  }
}

// Follows printed instructions as a knitter would. Returns each panel's new stitches, as a color
// and the number of stitches that it was worked into.
fn follow(printed: Str) -> List<List<(Text, Int)>> {
  var panels: List<List<(Text, Int)>> = [[]]
  for line in printed.replace(",\n", ",").lines()[1..].map(line => line.trim()) {
    if ["First", "Change", "(", "Warning", "Still to knit", "This goes by"].any(
      word => line.starts_with(word)
    ) {
      continue
    }

    if line.contains(" from ") or line.ends_with(" cast on") { continue }
    if line == "slip marker" {
      panels.push([])
      continue
    }

    (times, runs) = if line.cut_text(" times: ") is (count, some(rest)) {
      (number(count), rest)
    } else {
      (1, line)
    }

    for _ in 0..times {
      for run in runs.split(',') {
        panels[panels.size - 1].append(follow_run(run.words().list()))
      }
    }
  }

  panels
}

fn follow_run(words: [Str]) -> List<(Text, Int)> {
  color = words[1][..1].lower_ascii()
  count = number(words[0][1..].trim_suffix("tog"))
  if words[0].ends_with("tog") {
    return List.filled(number((words.get(2) else "x1")[1..]), (color, count))
  }

  List.filled(count, (color, if words[0].starts_with("M") { 0 } else { 1 }))
}

fn number(text: Str) -> Int { text.to_int() else panic("that isn't a number") }
