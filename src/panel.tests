fn row_of(colors: Str, is_centered: Bool = false) -> Row {
  Row { colors: colors.char_list(), is_centered }
}

fn colors_of(stitches: [Stitch]) -> Text { stitches.map(stitch => "{stitch.color}").join("") }

fn uses_of(stitches: [Stitch]) -> Text { stitches.map(stitch => "{stitch.uses}").join("") }

test "a row repeats from the panel's first stitch, or around its middle one" {
  expect colors_of(Panel.new(7).work(Shape {}, row_of("abc"))) == "abcabca"
  expect colors_of(Panel.new(7).work(Shape {}, row_of("..x.", is_centered: true))) == "...x..."
  expect colors_of(Panel.new(9).work(Shape {}, row_of(".x.", is_centered: true))) == ".x..x..x."
}

test "increases at the ends carry the chart outward" {
  stitches = Panel.new(4).work(Shape { at_start: 2, at_end: 1 }, row_of("abcd"))
  expect colors_of(stitches) == "cdabcda"
  expect uses_of(stitches) == "0011110"
}

test "decreases at the ends cut into the chart" {
  stitches = Panel.new(8).work(Shape { at_start: -1, at_end: -2 }, row_of("abcd"))
  expect colors_of(stitches) == "bcdab"
  expect uses_of(stitches) == "21113"
}

test "shaping evenly spaces the changes out, and starts the chart afresh" {
  expect uses_of(Panel.new(12).work(Shape { evenly: -3 }, row_of("a"))) == "121121121"
  expect uses_of(Panel.new(6).work(Shape { evenly: 3 }, row_of("a"))) == "101101101"
  widened = Panel.new(4).shaped(Shape { at_start: 1 })
  expect colors_of(widened.work(Shape { evenly: 1 }, row_of("abc"))) == "abcabc"
}

test "a panel keeps at least one stitch" {
  expect uses_of(Panel.new(3).work(Shape { at_start: -1, at_end: -1 }, row_of("a"))) == "3"
  expect Panel.new(2).shaped(Shape { at_start: -1, at_end: -1 }) fails :too_few_stitches
  expect Panel.new(2).shaped(Shape { at_start: -2, at_end: 5 }) fails :too_few_stitches
  expect Panel.new(2).shaped(Shape { evenly: -2 }) fails :too_few_stitches
  expect Panel.new(max_count).shaped(Shape { at_end: 1 }) fails :too_many_stitches
}
