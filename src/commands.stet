// Carries out a command on a project in memory, and returns what to print.
import cli
import ./project { Project }
import ./report

pub type Command =
  | status                            // show where each piece stands
  | next(piece: Text)                 // print a piece's next round
  | done(piece: Text, Done)           // record that round as knitted, and print the one after it
  | unravel(piece: Text, round: Int)  // go back to the end of a round, or with 0 to the cast-on

pub data Done {
  through: Int?,  // record every round up to and including this one
}

pub Done is cli.Cli { through as "--through ROUND" }

pub fn Command.saves(self) -> Bool {
  match self {
    :status | :next(_) => false
    :done(_, _) | :unravel(_, _) => true
  }
}

pub fn run(command: Command, edit project: Project) -> Text {
  if command is not :unravel(_, _) { project.check_knitted() }
  match command {
    :status => report.status(project.forecasts())
    :next(name) => report.next_round(project, project.pattern.piece(name))
    :done(name, options) => {
      piece = project.pattern.piece(name)
      project.knit_through(piece, options.through else (project.rounds_done(piece) + 1))
      report.next_round(project, piece)
    }
    :unravel(name, round) => unravel(edit project, name, round)
  }
}

fn unravel(edit project: Project, name: Str, round: Int) -> Text {
  project.unravel(name, round)

  // The unraveling stands even if some other problem hides the next round.
  next = run(:next(name), edit project) catch refusal { "To go on: {refusal.message}.\n" }
  "Unraveled {name} to {if round == 0 { "its cast-on" } else { "round {round}" }}.\n{next}"
}
