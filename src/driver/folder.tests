// Runs commands in memory, on a project's two files.
import json
import ../commands { Command, Done, Scope, WeightWord, Weights }
import ../model/sweater { Part, Sweater }
import ../model/yarn { Shade }
import ../pattern_file
import ../progress { Progress }
import ../project { Project }

pub data Folder { pattern: Text, saved: Text = "\{}" }

pub fn Folder.of(sweater: Sweater) -> Folder { Folder { pattern: sweater.text() } }

pub fn Folder.progress(self) -> Progress { json.decode_saved<Progress>(@saved) }

pub fn Folder.rounds_done(self, part: Part) -> Int { @progress().rounds(part.name).size }

// Runs a command as main does, keeping what it saves only if it succeeds. Returns none if it's
// refused.
pub fn Folder.attempt(edit self, command: Command) -> Text? {
  var project = Project { pattern: pattern_file.parse(@pattern), progress: @progress() }
  printed = commands.run(command, edit project) catch _ { return none }
  @saved = json.encode(project.progress)
  printed
}

// Runs commands that have to succeed.
pub fn Folder.run_all(edit self, all: [Command]) {
  for command in all { expect @attempt(command) is not none }
}

pub fn done_command(part: Part, through: Int? = none) -> Command {
  :done(part.name, Done { through })
}

pub fn change_command(part: Part, words: Str, round: Int, only: Bool = false) -> Command {
  :change(part.name, [words], Scope { round, only })
}

pub fn weigh_command(shade: Shade, kept: Str, bought: Str? = none) -> Command {
  var words: List<WeightWord> = [:ball(kept)]
  if bought is some(grams) { words.push(:new(grams)) }
  :weigh(shade.title, Weights { words })
}
