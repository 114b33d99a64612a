// Carries out a command on a project in memory, and returns what to print.
import cli
import ./project { Project }
import ./report

pub type Command =
  | status                   // show where each piece stands
  | next(piece: Text)        // print a piece's next round
  | done(piece: Text, Done)  // record that round as knitted, and print the one after it

pub data Done {
  through: Int?,  // record every round up to and including this one
}

pub Done is cli.Cli { through as "--through ROUND" }

pub fn Command.saves(self) -> Bool {
  match self {
    :status | :next(_) => false
    :done(_, _) => true
  }
}

pub fn run(command: Command, edit project: Project) -> Text {
  match command {
    :status => report.status(project.forecasts())
    :next(name) => report.next_round(project, project.pattern.piece(name))
    :done(name, options) => {
      piece = project.pattern.piece(name)
      project.knit_through(piece, options.through else (project.rounds_done(piece) + 1))
      report.next_round(project, piece)
    }
  }
}
