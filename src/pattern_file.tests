const colors = "color . Moorit\ncolor x Fawn\n"

// Returns the mistake in a pattern that has two lines of colors before `rest`.
fn mistake_in(rest: Str) -> Text {
  _ = parse(colors + rest) catch mistake { return "{mistake.line_number}: {mistake.message}" }
  "none"
}

test "a chart is read from the bottom right" {
  pattern = parse(colors + "chart step\n  x x .\n  x . .\npiece hat\ncast on 6\nknit step")
  band = pattern.pieces[0].plan.bands[0]
  expect band.chart.rows == ["..x".char_list(), ".xx".char_list()]
  expect band.rounds == 2
}

test "pieces that are alike share a plan" {
  text = """
    piece left and right  # Two sleeves.
      Cast on 30 + 31
      knit fawn centered, for 1 round
      knit . for 12 rounds
    """
  pattern = parse("\u{feff}{colors}{text}".replace("\n", "\r\n"))
  expect pattern.pieces.map(piece => piece.name) == ["left", "right"]
  plan = pattern.piece("right").plan
  expect plan.beginning == :cast_on([30, 31]) and plan.rounds() == 13
  expect plan.bands[0].is_centered and plan.bands[0].chart.rows == [['x']]
}

test "a mistake in a color or a chart is reported on its line" {
  expect mistake_in("") == "2: the pattern has no piece"
  expect mistake_in("color x Grey") == "3: 'x' is already in use"
  expect mistake_in("color o FAWN") == "3: 'FAWN' is already in use"
  expect mistake_in("color o X") == "3: 'X' is already in use"
  expect mistake_in("color # Grey").starts_with("3: expected a symbol and a name")
  expect mistake_in("color o Light Grey") == "3: expected nothing more, but found 'Grey'"
  expect mistake_in("color o \u{1b}[2J") == "3: this line has a control character"
  expect mistake_in("x.x.") == "3: expected 'color', 'chart' or 'piece', but found 'x.x.'"
  expect mistake_in("chart Fawn\nx") == "3: 'Fawn' is already in use"
  expect mistake_in("chart rib") == "3: the chart 'rib' has no rows"
  expect mistake_in("chart rib\nxx..\n\nxx.") == "6: this row is 3 wide, but the one above is 4"
  expect mistake_in("chart rib\nxo") == "4: no color above has the symbol 'o'"
}

test "a mistake in a piece is reported on its line" {
  expect mistake_in("piece hat\nknit x") == "4: expected 'cast on', but found 'knit'"
  expect mistake_in("piece hat\ncast on 8") == "3: this piece has no 'knit' line"
  expect mistake_in("piece hat\ncast on 8\nknit rib") == "5: no chart or color above is 'rib'"
  expect mistake_in("piece hat\ncast on 8\nknit x for 3") == "5: expected 'rounds'"
  expect mistake_in("piece a and a\ncast on 8\nknit x") == "3: 'a' is already in use"
  expect mistake_in("piece hat\ncast on 8\nknit x for 10000 rounds\nknit x")
    == "6: a piece can't have more than 10000 rounds"

  count = each("0", "-4", "10001", "99999999999999999999", "ten")
  expect mistake_in("piece hat\ncast on {count}")
    == "4: expected a number of stitches, from 1 to 10000, but found '{count}'"
}

test "shaping has to end by the piece's last round" {
  piece = "piece hat\ncast on 8\nincrease 1 at end every 3 rounds from round 4, 3 times\n"
  expect mistake_in(piece + "knit x for 10 rounds") == "none"
  expect mistake_in(piece + "knit x for 9 rounds")
    == "3: this piece ends on round 9, but is shaped on round 10"
}

// These take up lines 3 to 8.
const sources = "piece body\ncast on 9 + 9\nknit x\npiece left and 2\ncast on 7\nknit x\n"

fn mistake_in_join(terms: Str) -> Text { mistake_in("{sources}piece yoke\njoin {terms}\nknit x") }

test "each term of a join makes a panel" {
  terms = "body panel 2 holding 3 + left holding 0 and 2 + 2 + 2 panel 1"
  plan = parse("{colors}{sources}piece yoke\nJoin {terms}\nknit x").piece("yoke").plan
  expect plan.beginning == :join([
    :taken(Taken { source: "body", panel: 2, held_first: 3, held_last: 3 }),
    :taken(Taken { source: "left", panel: 1, held_first: 0, held_last: 2 }),
    :cast_on(2),
    :taken(Taken { source: "2", panel: 1, held_first: 0, held_last: 0 }),
  ])
}

test "a join takes panels that are above it" {
  expect mistake_in_join("") == "10: expected a piece or a number of stitches"
  expect mistake_in_join("8 + 8") == "10: a join has to take a panel from a piece above"
  expect mistake_in_join("yoke") == "10: no piece above is 'yoke'"
  expect mistake_in("piece yoke\njoin left\nknit x\n{sources}") == "4: no piece above is 'left'"
  expect mistake_in_join("body") == "10: expected one of body's panels, as in 'body panel 1'"
  expect mistake_in_join("body panel 3") == "10: body has no panel 3"
}

test "a panel can't be joined twice" {
  expect mistake_in_join("left + left panel 1") == "10: panel 1 of left is already joined"
  expect mistake_in_join("left\nknit x\npiece cuff\njoin left holding 1")
    == "13: panel 1 of left is already joined"
  expect mistake_in("{sources}piece a and b\njoin left\nknit x")
    == "10: pieces that are alike can't begin with a join"
}

test "a join's numbers have to be in range" {
  expect mistake_in_join("left + 0").starts_with("10: expected a number of stitches, from 1")
  count = each("-1", "10001", "99999999999999999999", "ten")
  expect mistake_in_join("left holding {each("", "1 and")} {count}")
    == "10: expected a number of stitches to hold, from 0 to 10000, but found '{count}'"
}
