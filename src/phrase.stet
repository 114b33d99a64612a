// Reads an instruction a word at a time, whether it's from the pattern or the command line.
import unicode
import ./panel { Count, max_count }
import ./refusal { Refusal }

pub type Phrase { words: List<Text>, at: Size = 0 }

// Commas count as spaces, so that an instruction can be punctuated as a printed pattern would be.
pub fn Phrase.new(text: Str) -> Phrase {
  Phrase { words: unicode.words(text.replace(",", " ")).map(word => copy word) }
}

pub fn Phrase.is_done(self) -> Bool { @at == @words.size }

// Returns the next word, or one further ahead, without moving past it.
pub fn Phrase.peek(self, ahead: Size = 0) -> Str? { @words.get(@at + ahead) }

// Moves past `wanted`, which may be several words, if that's what comes next.
pub fn Phrase.accept(edit self, wanted: Str) -> Bool {
  var end = @at
  for word in wanted.words() {
    if not unicode.equals_no_case(@words.get(end) else return false, word) { return false }
    end += 1
  }

  @at = end
  true
}

pub fn Phrase.demand(edit self, wanted: Str) {
  if not @accept(wanted) { fail @unexpected("'{wanted}'") }
}

pub fn Phrase.word(edit self, meaning: Str) -> Text {
  word = copy (@words.get(@at) else fail @unexpected(meaning))
  @at += 1
  word
}

pub fn Phrase.count(edit self, meaning: Str) -> Count {
  number = @words.get(@at)?.parse_digits(10) else 0
  count = Count.of(number) else fail @unexpected("{meaning}, from 1 to {max_count}")
  @at += 1
  count
}

// Reads a length, such as "12 rounds".
pub fn Phrase.rounds(edit self) -> Count {
  count = @count("a number of rounds")
  if not @accept("round") { @demand("rounds") }
  count
}

pub fn Phrase.finish(self) {
  if not @is_done() { fail @unexpected("nothing more") }
}

pub fn Phrase.unexpected(self, wanted: Str) -> Refusal {
  found = if @words.get(@at) is some(word) { ", but found '{word}'" } else { "" }
  Refusal { message: "expected {wanted}{found}" }
}
