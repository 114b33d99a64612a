// A pattern, and the knitter's progress through it.
import ./pattern { Pattern, Piece }
import ./progress { Knitted, Progress }
import ./refusal { Refusal }
import ./round { Place, Round }

pub data Project { pattern: Pattern, progress: Progress }

// A piece's rounds so far, and those that it will take to finish it.
pub data Forecast { piece: Text, knitted: List<Knitted>, ahead: List<Knitted> }

pub fn Forecast.total_rounds(self) -> Int { @knitted.size + @ahead.size }

pub fn Project.rounds_done(self, piece: Piece) -> Size { @progress.rounds(piece.name).size }

pub fn Project.place(self, piece: Piece) -> Place {
  if @progress.rounds(piece.name).last() is some(last) {
    last.place
  } else {
    round.cast_on(piece.plan)
  }
}

// Returns none if the piece is finished.
pub fn Project.next_round(self, piece: Piece) -> Round? {
  claim if succeeds and result is some(next) { round.follows(@place(piece).panels, next) }

  @round_from(piece, @rounds_done(piece) + 1, @place(piece))
}

fn Project.round_from(self, piece: Piece, number: Int, place: Place) -> Round? {
  round.next_round(piece.plan, place) catch refusal {
    fail Refusal { message: "{piece.name}, round {number}: {refusal.message}" }
  }
}

// Fails if any round that's left can't be knitted, so the knitter hears of it long before then.
pub fn Project.forecast(self, piece: Piece) -> Forecast {
  var forecast = Forecast { piece: piece.name, knitted: @progress.rounds(piece.name), ahead: [] }
  var place = @place(piece)
  while @round_from(piece, forecast.total_rounds() + 1, place) is some(next) {
    forecast.ahead.push(Knitted.of(next))
    place = next.place
  }

  forecast
}

pub fn Project.forecasts(self) -> List<Forecast> { @pattern.pieces.map(piece => @forecast(piece)) }

// Records the piece's rounds up to and including `last` as knitted.
pub fn Project.knit_through(edit self, piece: Piece, last: Int) {
  forecast = @forecast(piece)
  done = forecast.knitted.size
  if forecast.ahead.is_empty() { fail Refusal { message: "{piece.name} is finished" } }
  if not (done < last <= forecast.total_rounds()) {
    fail Refusal {
      message: "{piece.name} has rounds {done + 1} to {forecast.total_rounds()} left to knit",
    }
  }

  for knitted in forecast.ahead[..last - done] { @progress.knit(piece.name, knitted) }
}
