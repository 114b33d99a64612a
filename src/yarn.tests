import ./progress { ColorCount, Weight }
import ./round { Place }

// Returns `count` rounds, each with these numbers of stitches in the colors x and o.
fn rounds(count: Size, x: u32, o: u32 = 0) -> List<Knitted> {
  colors = [ColorCount { color: 'x', stitches: x }, ColorCount { color: 'o', stitches: o }]
  knitted = Knitted {
    place: Place { panels: [] },
    colors: colors.filter(each => each.stitches > 0),
  }

  List.filled(count, knitted)
}

fn weighed(grams: Weight, lengths_knitted: Size, new_grams: Weight = 0) -> Weighing {
  Weighing { color: 'x', grams, new_grams, lengths_knitted }
}

fn rate_of(weighings: [Weighing]) -> (Int, Int)? {
  measure_rate(weighings, ['x']).map(rate => (rate.centigrams, rate.lengths))
}

test "floats take yarn, but only in the rounds that have the color" {
  expect lengths_in(rounds(2, x: 100), 'x') == 800
  expect lengths_in(rounds(2, x: 100), 'o') == 0
  expect lengths_in(rounds(2, x: 90, o: 10), 'o') == 2 * (40 + 90)
}

test "a rate needs two weighings, with knitting and a loss between them" {
  expect rate_of([]) is none
  expect rate_of([weighed(25, 0)]) is none
  expect rate_of([weighed(25, 0), weighed(24, 0)]) is none
  expect rate_of([weighed(25, 0), weighed(25, 100)]) is none
  expect rate_of([weighed(25, 0), weighed(25, 100), weighed(24, 300)]) == (100, 300)
}

test "new balls and unraveling don't skew the rate" {
  start = [weighed(25, 0), weighed(20, 1000)]
  expect rate_of(start + [weighed(40, 2000, new_grams: 25)]) == (1000, 2000)
  expect rate_of(start + [weighed(40, 2000), weighed(35, 3000)]) == (1000, 2000)
  expect rate_of(start + [weighed(24, 200), weighed(19, 1200)]) == (1000, 2000)
}

test "a rate goes by the last of the weighings in a row, and the new balls of them all" {
  start = [weighed(25, 0), weighed(20, 1000)]
  expect rate_of(start + [weighed(12, 1000), weighed(7, 2000)]) == (1800, 2000)
  expect rate_of(start + [weighed(90, 1000), weighed(22, 1000)]) == (300, 1000)
  expect rate_of(start + [weighed(26, 1000)]) is none
  expect rate_of([weighed(2, 0)] + start) == (500, 1000)

  bought = weighed(45, 1000, new_grams: 25)
  expect rate_of(start + [bought]) == (500, 1000)
  expect rate_of(start + [bought, weighed(44, 1000)]) == (600, 1000)
  expect rate_of(start + [bought, bought]) == (3000, 1000)
}

test "a color's rate leaves out the other colors' weighings" {
  other = [weighed(50, 0), weighed(47, 500)].map(weighing => Weighing { ..weighing, color: 'o' })
  weighings = [weighed(25, 0), other[0], weighed(20, 1000), other[1]]
  expect rate_of(weighings) == (500, 1000)
  expect measure_rate(weighings, ['x', 'o']) == Rate { centigrams: 800, lengths: 1500 }
}

test "a projection counts the knitting since the weighing, and every unfinished piece" {
  gram_per_round = Rate { centigrams: 100, lengths: 400 }
  forecasts = [
    Forecast { piece: "body", knitted: rounds(10, 100), ahead: [] },
    Forecast { piece: "left", knitted: rounds(2, 100), ahead: rounds(3, 100) },
    Forecast { piece: "right", knitted: [], ahead: rounds(5, 100) },
  ]
  exact = project_use(forecasts, weighed(10, 4000), gram_per_round)
  expect exact.left == 80
  expect exact.needs == [Need { piece: "left", weight: 30 }, Need { piece: "right", weight: 50 }]
  expect not exact.is_short() and exact.is_tight()
  expect project_use(forecasts, weighed(9.99, 4000), gram_per_round).is_short()
  expect not project_use(forecasts, weighed(10.8, 4000), gram_per_round).is_tight()

  // Two rounds have been unraveled since this weighing.
  expect project_use(forecasts, weighed(10, 5600), gram_per_round).left == 120

  // A color that nothing needs isn't short, even if it seems to have run out.
  expect not project_use(forecasts[..1], weighed(1, 0), gram_per_round).is_tight()
}
