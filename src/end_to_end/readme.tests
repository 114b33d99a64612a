// What README.md shows and advises.
import server/scenarios
import ../main { output_of, with_pattern }
import ./patterns { example }

const readme: Str = embed "../../README.md"

test "the README's example prints just what it shows" with scenarios {
  with_pattern(example, () => {
    shown = readme.split_text("\n    $ colorwork ").list()[1..]
    expect not shown.is_empty()
    for passage in shown {
      lines = passage.cut_text("\n\n").0.lines()
      expect output_of(lines[0]) == lines[1..].map(line => line.trim_prefix("    ")).join("\n")
    }
  })
}
