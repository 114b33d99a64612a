// The colorwork command. It reads pattern.txt and keeps progress.json, in the project's folder.
import cli
import io
import json
import system
import ./commands { Command }
import ./pattern_file
import ./progress { Progress }
import ./project { Project }
import ./refusal { Refusal }

// The only way to write a file is to replace it whole, under a lock.
claim never uses files except [files.read, io.update]

// Keeps your place in the colorwork pattern that pattern.txt describes.
data Options {
  folder: cli.File?,  // the folder that has pattern.txt, if it isn't this one
  command: Command,
}

Options is cli.Cli { folder as "-C --folder FOLDER", command as "COMMAND" }

data Damaged { reason: Text }

fn decode_progress(saved: [u8]?) -> Progress {
  decoded = json.decode_saved<Progress>(saved else return Progress {}) catch e {
    fail Damaged { reason: "{e}" }
  }

  if decoded.changes.any(change => change.round == 0) {
    fail Damaged { reason: "a change is on round 0" }
  }

  decoded
}

fn read_if_present(path: Path) -> List<u8>? {
  io.read(path) catch io.Error { reason: :missing, .. } { return none }
}

// Progress is saved whole, and only once the command has succeeded.
fn run(command: Command, folder: Path) -> Text {
  pattern = pattern_file.parse(io.read_text("{folder}/pattern.txt"))
  progress_path: Path = "{folder}/progress.json"
  if not command.saves() {
    var project = Project { pattern, progress: decode_progress(read_if_present(progress_path)) }
    return commands.run(command, edit project)
  }

  var output = ""
  io.update(progress_path, saved => {
    var project = Project { pattern, progress: decode_progress(saved) }
    output = commands.run(command, edit project)
    json.encode(project.progress).into_bytes()
  })

  output
}

fn report_error(exit_code: u8, message: Str) -> u8 {
  io.report(exit_code, "colorwork: {system.unquoted_line(message)}")
}

fn main() -> u8 {
  options = cli.read<Options>("colorwork") catch e { return cli.report(e) }
  output = run(options.command, options.folder?.path() else ".") catch failure {
    return match failure {
      Refusal(refusal) => report_error(1, refusal.message)
      pattern_file.Mistake(mistake) =>
        report_error(1, "pattern.txt, line {mistake.line_number}: {mistake.message}")
      Damaged(damaged) => report_error(2, "progress.json can't be read: {damaged.reason}")
      io.Error(error) => report_error(2, error.unquoted())
    }
  }

  io.write_stdout(output) catch e {
    return report_error(3, "the command was carried out, but its output was lost: {e}")
  }

  0
}
