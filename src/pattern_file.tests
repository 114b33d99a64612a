const colors = "color . Moorit\ncolor x Fawn\n"

// Returns the mistake in a pattern that has two lines of colors before `rest`.
fn mistake_in(rest: Str) -> Text {
  _ = parse(colors + rest) catch mistake { return "{mistake.line_number}: {mistake.message}" }
  "none"
}

test "a chart is read from the bottom right" {
  pattern = parse(colors + "chart step\n  x x .\n  x . .\npiece hat\ncast on 6\nknit step")
  band = pattern.pieces[0].plan.bands[0]
  expect band.chart.rows == ["..x".char_list(), ".xx".char_list()]
  expect band.rounds == 2
}

test "pieces that are alike share a plan" {
  text = """
    piece left and right  # Two sleeves.
      Cast on 30 + 31
      knit fawn centered, for 1 round
      knit . for 12 rounds
    """
  pattern = parse("\u{feff}{colors}{text}".replace("\n", "\r\n"))
  expect pattern.pieces.map(piece => piece.name) == ["left", "right"]
  plan = pattern.piece("right").plan
  expect plan.cast_on == [30, 31] and plan.rounds() == 13
  expect plan.bands[0].is_centered and plan.bands[0].chart.rows == [['x']]
}

test "a mistake in a color or a chart is reported on its line" {
  expect mistake_in("") == "2: the pattern has no piece"
  expect mistake_in("color x Grey") == "3: 'x' is already in use"
  expect mistake_in("color o FAWN") == "3: 'FAWN' is already in use"
  expect mistake_in("color o X") == "3: 'X' is already in use"
  expect mistake_in("color # Grey").starts_with("3: expected a symbol and a name")
  expect mistake_in("color o Light Grey") == "3: expected nothing more, but found 'Grey'"
  expect mistake_in("color o \u{1b}[2J") == "3: this line has a control character"
  expect mistake_in("x.x.") == "3: expected 'color', 'chart' or 'piece', but found 'x.x.'"
  expect mistake_in("chart Fawn\nx") == "3: 'Fawn' is already in use"
  expect mistake_in("chart rib") == "3: the chart 'rib' has no rows"
  expect mistake_in("chart rib\nxx..\n\nxx.") == "6: this row is 3 wide, but the one above is 4"
  expect mistake_in("chart rib\nxo") == "4: no color above has the symbol 'o'"
}

test "a mistake in a piece is reported on its line" {
  expect mistake_in("piece hat\nknit x") == "4: expected 'cast on', but found 'knit'"
  expect mistake_in("piece hat\ncast on 8") == "3: this piece has no 'knit' line"
  expect mistake_in("piece hat\ncast on 8\nknit rib") == "5: no chart or color above is 'rib'"
  expect mistake_in("piece hat\ncast on 8\nknit x for 3") == "5: expected 'rounds'"
  expect mistake_in("piece a and a\ncast on 8\nknit x") == "3: 'a' is already in use"
  expect mistake_in("piece hat\ncast on 8\nknit x for 10000 rounds\nknit x")
    == "6: a piece can't have more than 10000 rounds"

  count = each("0", "-4", "10001", "99999999999999999999", "ten")
  expect mistake_in("piece hat\ncast on {count}")
    == "4: expected a number of stitches, from 1 to 10000, but found '{count}'"
}

test "shaping has to end by the piece's last round" {
  piece = "piece hat\ncast on 8\nincrease 1 at end every 3 rounds from round 4, 3 times\n"
  expect mistake_in(piece + "knit x for 10 rounds") == "none"
  expect mistake_in(piece + "knit x for 9 rounds")
    == "3: this piece ends on round 9, but is shaped on round 10"
}
