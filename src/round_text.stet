// Writes a round as the instructions that a knitter follows.
import unicode
import ./pattern { Pattern }
import ./round { ChartRow, Round }
import ./runs { Repeat, Run }

const line_width = 78

pub fn describe_row(row: ChartRow) -> Text {
  if row.is_plain() { "plain" } else { "{row.chart} row {row.number}" }
}

// Returns a line for each repeat, and one for each marker between panels.
pub fn instructions(round: Round, pattern: Pattern) -> Text {
  panels = round.stitches.map(stitches => {
    runs.fold(stitches).map(repeat => repeat_lines(repeat, pattern)).join("")
  })

  panels.join("  slip marker\n")
}

fn repeat_lines(repeat: Repeat, pattern: Pattern) -> Text {
  label = if repeat.times == 1 { "  " } else { "  {repeat.times} times: " }
  var text = "", line = copy label
  for index, run in repeat.runs {
    words = describe_run(run, pattern)
    if index == 0 {
      line.add(words)
    } else if unicode.display_width("{line}, {words},") <= line_width {
      line.add(", {words}")
    } else {
      text.add("{line},\n")
      line = " ".repeat(label.size) + words
    }
  }

  "{text}{line}\n"
}

fn describe_run(run: Run, pattern: Pattern) -> Text {
  color = pattern.color_name(run.stitch.color)
  match run.stitch.uses {
    0 => "M{run.count} {color}"
    1 => "k{run.count} {color}"
    uses if run.count == 1 => "k{uses}tog {color}"
    uses => "k{uses}tog {color} x{run.count}"
  }
}
