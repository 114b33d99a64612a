// Carries out a command on a project in memory, and returns what to print.
import cli
import ./changes
import ./project { Project }
import ./report

pub type Command =
  | status  // show where each piece stands
  | next(piece: Text)  // print a piece's next round
  | done(piece: Text, Done)  // record that round as knitted, and print the one after it
  | unravel(piece: Text, round: Int)  // go back to the end of a round, or with 0 to the cast-on
  | change(piece: Text, words: Words, Scope)  // depart from the pattern, as in: add 5 rounds
  | changes  // list the changes, and which pieces have them
  | forget(change: Int)  // drop a change that isn't knitted, by its number

pub type Words = List<Text> where it.size > 0

pub data Done {
  through: Int?,  // record every round up to and including this one
}

pub Done is cli.Cli { through as "--through ROUND" }

pub data Scope {
  round: Int?,  // make the change on this round, and not the next
  only: Bool,   // don't copy the change to the pieces that are like this one
}

pub Scope is cli.Cli { round as "--round ROUND" }

pub fn Command.saves(self) -> Bool {
  match self {
    :status | :next(_) | :changes => false
    :done(_, _) | :unravel(_, _) | :change(_, _, _) | :forget(_) => true
  }
}

pub fn run(command: Command, edit project: Project) -> Text {
  if command is not :unravel(_, _) { project.check_knitted() }
  match command {
    :status => report.status(project.forecasts())
    :next(name) => report.next_round(project, project.pattern.piece(name))
    :done(name, options) => {
      piece = project.pattern.piece(name)
      project.knit_through(piece, options.through else (project.rounds_done(piece) + 1))
      report.next_round(project, piece)
    }
    :unravel(name, round) => unravel(edit project, name, round)
    :change(name, words, scope) => {
      piece = project.pattern.piece(name)
      round = scope.round else (project.rounds_done(piece) + 1)
      change = changes.record(edit project, piece, round, words.join(" "), not scope.only)
      changes.describe(project, change) + report.next_round(project, piece)
    }
    :changes => changes.list(project)
    :forget(number) => {
      changes.forget(edit project, number)
      "Forgot change {number}.\n"
    }
  }
}

fn unravel(edit project: Project, name: Str, round: Int) -> Text {
  project.unravel(name, round)

  // The unraveling stands even if some other problem hides the next round.
  next = run(:next(name), edit project) catch refusal { "To go on: {refusal.message}.\n" }
  "Unraveled {name} to {if round == 0 { "its cast-on" } else { "round {round}" }}.\n{next}"
}
