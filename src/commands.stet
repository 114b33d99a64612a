// Carries out a command on a project in memory, and returns what to print.
import cli
import ./change_text
import ./changes
import ./counts
import ./misses
import ./pattern { Piece }
import ./progress { changes_due }
import ./project { Project }
import ./report
import ./round_text
import ./weighing
import ./yarn
import ./yarn_text

pub type Command =
  | status  // show where each piece stands
  | next(piece: Text)  // print a piece's next round
  | done(piece: Text, Done)  // record that round as knitted, and print the one after it
  | unravel(piece: Text, round: Int)  // go back to the end of a round, or with 0 to the cast-on
  | change(piece: Text, words: Words, Scope)  // depart from the pattern, as in: add 5 rounds
  | changes  // list the changes, and which pieces have them
  | forget(change: Int)  // drop a change that isn't knitted, by its number
  | weigh(color: Text, Weights)  // record every ball's weight, as in: 12.5 4x25
  | unweigh(color: Text)  // take back a color's latest weighing
  | yarn  // say whether each color will last

pub type Words = List<Text> where it.size > 0

pub data Done {
  through: Int?,  // record every round up to and including this one
}

pub Done is cli.Cli { through as "--through ROUND" }

pub data Scope {
  round: Int?,  // make the change on this round, which may be knitted, and not the next
  only: Bool,   // don't copy the change to the pieces that are like this one
}

pub Scope is cli.Cli { round as "--round ROUND" }

// The words are kept in order, since every ball after `--new` is a new one.
pub data Weights { words: List<WeightWord> }
  where words.first() is some(:ball(_)), "list the balls that you had, or 0, before any --new"

pub type WeightWord =
  | ball(Text)
  | new(Text)  // the balls from here on were added since the last weighing, as in 2x25

pub WeightWord is cli.Cli { ball as "GRAMS", new as "--new GRAMS" }

// Returns the balls that were there at the weighing before, and the new ones.
fn Weights.split(self) -> (List<Text>, List<Text>) {
  var balls = @words.map(word => match word {
    :ball(grams) | :new(grams) => copy grams
  })

  new_balls = balls.split_off(@words.find_where(word => word is :new(_)) else balls.size)
  (balls, new_balls)
}

pub fn Command.saves(self) -> Bool {
  match self {
    :status | :next(_) | :changes | :yarn => false
    :done(_, _) | :unravel(_, _) | :change(_, _, _) | :forget(_) => true
    :weigh(_, _) | :unweigh(_) => true
  }
}

pub spec fn Command.moves(self, piece: Str) -> Bool {
  self is :done(name, _) | :unravel(name, _) and name == piece
}

// Whether the command is a change on a round that this piece has knitted.
pub spec fn Command.is_late_for(self, piece: Str, before: Project) -> Bool {
  self is :change(name, _, scope)
    and name == piece
    and scope.round is some(round)
    and round <= before.progress.rounds(piece).size
}

pub spec fn Command.is_late(self, before: Project) -> Bool {
  self is :change(name, _, _) and @is_late_for(name, before)
}

// Whether the command is there to tell the knitter what's to come.
pub spec fn Command.looks_ahead(self) -> Bool {
  self is :status | :next(_) | :done(_, _) | :change(_, _, _) | :yarn
}

// The claims say what a whole command does, a subject at a time.
pub fn run(command: Command, edit project: Project) -> Text {
  spec before = old project

  // What's left alone. Whatever a command alters is saved, and it moves no place but the one that
  // it was asked to. Not even a late change alters how many rounds a piece has done.
  claim project.pattern == before.pattern
  claim if not command.saves() { identical(project, before) }
  claim every piece: Text {
    (was, now) = (before.progress.rounds(piece), project.progress.rounds(piece))
    command.moves(piece)
      or identical(now, was)
      or (command.is_late_for(piece, before) and now.size == was.size)
  }

  // No change or weighing is lost to a command that's about something else.
  claim command is :change(_, _, _) | :forget(_)
    or project.progress.changes == before.progress.changes
  claim command is :weigh(_, _) | :unweigh(_)
    or project.progress.weighings == before.progress.weighings
    or ((command.is_late(before) or command is :forget(_))
      and project.progress.keeps_weights(before.progress))

  // Edits. Only unraveling works on a pattern that no longer leads to the knitter's place, and no
  // edit quietly drops a change, a weighing or a knitted stitch.
  claim if succeeds and command is not :unravel(_, _) { before.check_place() succeeds }
  claim if succeeds and command.looks_ahead() { project.has_changed_pieces() }
  claim if succeeds and (command.looks_ahead() or command is :weigh(_, _)) {
    project.has_weighed_colors() and before.has_knitted_colors()
  }

  // Rounds. The one that's printed is the next one, and that's the one that `done` records.
  claim if succeeds and command is :next(name) | :done(name, _) | :change(name, _, _) {
    piece = project.pattern.piece(name)
    if not project.is_waiting(piece) and project.next_round(piece) is some(next) {
      result.contains(round_text.instructions(next, project.pattern))
    }
  }

  claim if succeeds and command is :done(name, options) {
    piece = before.pattern.piece(name)
    had = before.rounds_done(piece)
    rounds = project.progress.rounds(name)
    rounds.size == (options.through else (had + 1))
      and had < rounds.size
      and identical(rounds[..had], before.progress.rounds(name))
      and before.are_rounds(piece, had, before.place(piece), rounds[had..])
      and if before.next_round(piece) returns given {
        due = changes_due(before.progress.changes, piece, had + 1)
        given is some(next) and rounds[had].is_record_of(next, due)
      }
  }

  claim if succeeds and command is :unravel(name, round) {
    0 <= round < before.progress.rounds(name).size
      and identical(project.progress.rounds(name), before.progress.rounds(name)[..round])
      and project.progress.differs_only_in(before.progress, name)
  }

  // Joins. No piece has a round knitted while one of its sources is unfinished. After an edit that
  // breaks this, only unraveling works.
  claim if succeeds and project.pattern.has_distinct_names() {
    project.is_in_order() or (command is :unravel(_, _) and not before.is_in_order())
  }

  // Changes. One is on the next round unless it names another, and is copied unless it's `--only`.
  claim if succeeds and command is :change(name, _, scope) {
    round = scope.round else (before.progress.rounds(name).size + 1)
    changes.is_recorded(before, project, before.pattern.piece(name), round, not scope.only)
  }

  // No `change` or `forget` makes another change miss without saying so.
  claim if succeeds and command is :change(_, _, _) | :forget(_) {
    every made in before.progress.changes {
      every piece in project.pattern.pieces {
        if misses.is_missed(project, piece, made) and not misses.is_missed(before, piece, made) {
          change_text.warns_of(result, made, piece)
        }
      }
    }
  }

  // A piece falls out of date only by a change that's copied to a round that it has knitted, or by
  // a late one that src/in_time.stet leaves out.
  claim every name: Text {
    if succeeds and before.pattern.piece(name) returns piece and before.is_up_to_date(piece) {
      project.is_up_to_date(piece)
        or (command is :change(_, _, _)
          and changes.new_change(before, project) is some(made)
          and (made.piece != name or not before.can_stay_up_to_date(made))
          and project.has_passed(piece, made))
    }
  }

  // Yarn. A weighing is kept, with how much of its color had been knitted. It precedes the rounds
  // that are knitted after it, and no others.
  claim if succeeds and command is :weigh(name, _) {
    project.progress.weighings.last() is some(made)
      and project.progress.weighings == before.progress.weighings + [made]
      and made.color == before.pattern.color(name).symbol
      and made.lengths_knitted == yarn.lengths_knitted(before.forecasts(), made.color)
      and every _, rounds in before.progress.pieces {
        every round in rounds { not made.precedes(round) }
      }
  }

  claim if succeeds and command is :done(name, _) {
    had = before.progress.rounds(name).size
    project.progress.was_weighed_before(project.progress.rounds(name)[had..])
  }

  claim if succeeds and command is :forget(number) {
    project.progress.undoes_recount(before.progress, number)
  }

  // No shortage goes unmentioned. This covers every weighing, since none has lost its color.
  claim if succeeds and command.looks_ahead() {
    every color in project.pattern.colors {
      if yarn_text.runs_short(project, project.forecasts(), color.symbol) {
        yarn_text.warns_of(result, color)
          and yarn_text.names_unfinished(result, project.forecasts())
      }
    }
  }

  check_edits_before(command, project)
  match command {
    :status => report.status(project) + report.cut_offs(project) + yarn_text.warnings(project)
    :next(name) => next_with_warnings(project, project.pattern.piece(name))
    :done(name, options) => {
      piece = project.pattern.piece(name)
      project.knit_through(piece, options.through else (project.rounds_done(piece) + 1))
      next_with_warnings(project, piece)
    }
    :unravel(name, round) => unravel(edit project, name, round)
    :change(name, words, scope) => {
      piece = project.pattern.piece(name)
      earlier = copy project
      recorded = change(edit project, piece, words.join(" "), scope)
      next = report.describe_next(project, piece) + report.cut_offs(project)
      recorded + change_text.warnings(earlier, project) + next + yarn_text.warnings(project)
    }
    :changes => change_text.list(project)
    :forget(number) => {
      earlier = copy project
      changes.forget(edit project, number)
      "Forgot change {number}.\n" + change_text.warnings(earlier, project)
    }
    :weigh(name, weights) => {
      color = project.pattern.color(name)
      (balls, new_balls) = weights.split()
      recorded = weighing.record(edit project, color, balls, new_balls)
      recorded + yarn_text.outlooks(project, [color])
    }
    :unweigh(name) => weighing.remove_latest(edit project.progress, project.pattern.color(name))
    :yarn => yarn_text.outlooks(project, project.pattern.colors)
  }
}

// The commands that mend a bad edit have to work in spite of it.
fn check_edits_before(command: Command, project: Project) {
  match command {
    :next(name) | :done(name, _) | :change(name, _, _) => project.check_edits(name)
    :status | :weigh(_, _) | :yarn => project.check_edits(none)
    :changes | :forget(_) | :unweigh(_) => project.check_place()
    :unravel(_, _) => {}
  }
}

fn next_with_warnings(project: Project, piece: Piece) -> Text {
  report.describe_next(project, piece) + yarn_text.warnings(project)
}

fn change(edit project: Project, piece: Piece, words: Str, scope: Scope) -> Text {
  spec was = old project
  spec due = scope.round else (was.rounds_done(piece) + 1)
  claim project.pattern == was.pattern
    and changes.keeps_rest(was.progress, project.progress, piece.name, due)
  claim if succeeds {
    changes.is_recorded(was, project, piece, due, not scope.only)
  }

  claim if succeeds { changes.keeps_up_to_date(was, project, piece) }
  claim if succeeds { project.is_in_order() }

  round = scope.round else (project.rounds_done(piece) + 1)
  joined =
    project.pattern.pieces.filter(other => other.plan.is_joined() and other.name != piece.name)
  watched = [piece] + joined
  before = watched.map(each => project.final_stitches(each))
  recorded = changes.record(edit project, piece, round, words, not scope.only)
  change_text.describe(project, recorded) + new_final_counts(project, watched, before)
}

// Skipped rounds take their shaping with them, which is easy to overlook.
fn new_final_counts(project: Project, pieces: [Piece], before: [Int]) -> Text {
  var text = ""
  for at, piece in pieces {
    after = project.final_stitches(piece)
    if after == before[at] { continue }
    text.add(
      "  This takes {piece.name}'s last round from {before[at]} to {counts.stitches(after)}.\n"
    )
  }

  text
}

fn unravel(edit project: Project, name: Str, round: Int) -> Text {
  project.unravel(name, round)
  project.check_joins_from(name)

  // The unraveling stands even if some other problem hides the next round.
  next = {
    project.check_edits(name)
    next_with_warnings(project, project.pattern.piece(name))
  } catch refusal {
    "To go on: {refusal.message}.\n"
  }

  "Unraveled {name} to {if round == 0 { "its cast-on" } else { "round {round}" }}.\n{next}"
}
