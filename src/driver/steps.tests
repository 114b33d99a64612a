// Takes the same steps in the program and in the model.
import ../commands { Command }
import ../model/knitter { Knitter, Made, Meant }
import ../model/sweater { Part, Revision, Small, Sweater, Tweak, Worked }
import ../model/yarn as yarn_model { Reading, Shade, in_grams }
import ./folder { Folder, change_command, done_command, weigh_command }
import ./reports { expect_cut_offs, expect_new_ends, expect_new_misses, expect_reports }

// What the knitter does if an edit to the pattern would move their place.
pub type Remedy = undo | unravel

pub type Loss = Int where -100 <= it <= 600  // In hundredths of a gram.

// How a weighing compares with the one before.
pub type Scale = lighter(Loss) | with_new_ball(Loss) | unchanged | empty

pub type Step =
  | knit(Part, Small)
  | finish(Part)
  | unravel(Part, Small)
  | change(Part, Small, Tweak, Bool)
  | change_near_end(Part, Small, Tweak, Bool)
  | change_late(Part, u8, Tweak, Bool)
  | forget(Small)
  | revise(Part, Revision, Remedy)
  | weigh(Shade, Scale)
  | unweigh(Shade)

// In a sweater with no yoke, the steps that were drawn for it go to the body.
fn Step.without_yoke(self) -> Step {
  match self {
    :knit(:yoke, count) => :knit(:body, count)
    :finish(:yoke) => :finish(:body)
    :unravel(:yoke, count) => :unravel(:body, count)
    :change(:yoke, ahead, tweak, only) => :change(:body, ahead, tweak, only)
    :change_near_end(:yoke, back, tweak, only) => :change_near_end(:body, back, tweak, only)
    :change_late(:yoke, pick, tweak, only) => :change_late(:body, pick, tweak, only)
    :revise(:yoke, revision, remedy) => :revise(:body, revision, remedy)
    else => self
  }
}

// Takes the steps, and after each one compares all that the program reports with the model.
pub fn expect_agreement(sweater: Sweater, steps: [Step]) {
  var driver = Driver { model: Knitter { sweater }, folder: Folder.of(sweater) }
  expect_reports(driver.model, edit driver.folder)
  if not driver.model.can_finish() { return }
  for step in steps {
    driver.take_step(if sweater.yoke is none { step.without_yoke() } else { step })
    expect_reports(driver.model, edit driver.folder)

    // No command leads to a dead end, unless the yoke was fitted to a sleeve that's now unraveled.
    model = driver.model
    if not model.can_finish() {
      expect step is :unravel(:left | :right, _)
      expect model.sweater.parts().filter(part => model.rounds(part) is none) == [:yoke]
      return
    }
  }
}

// It takes each step in both, and expects the program to refuse one just when the model does.
data Driver { model: Knitter, folder: Folder }

fn Driver.take_step(edit self, step: Step) {
  match step {
    :knit(part, count) => @knit(part, count)
    :finish(part) => @knit(part, max(@total_rounds(part) - @model.done(part), 1))
    :unravel(part, count) => @unravel(part, @model.done(part) - count)
    :change(part, ahead, tweak, only) => @change(part, @model.done(part) + ahead, tweak, only)
    :change_near_end(part, back, tweak, only) =>
      @change(part, max(@total_rounds(part) + 2 - back, @model.done(part) + 1), tweak, only)
    :change_late(part, pick, tweak, only) =>
      @change(part, Int(pick) % max(@model.done(part), 1) + 1, tweak, only)
    :forget(number) => @forget(number)
    :revise(part, revision, remedy) => @revise(part, revision, remedy)
    :weigh(shade, scale) => @weigh(shade, scale)
    :unweigh(shade) => @unweigh(shade)
  }
}

fn Driver.total_rounds(self, part: Part) -> Int { @model.rounds(part)?.size else 0 }

fn Driver.knit(edit self, part: Part, count: Int) {
  done = @model.done(part)
  rounds = @model.rounds(part) else []
  printed = @folder.attempt(done_command(part, done + count))
  expect (printed is not none) == (done + count <= rounds.size and @model.awaited(part).is_empty())
  if printed is none { return }
  for round in done + 1..=done + count {
    made = @model.meant_for(part).filter(meant => meant.round == round)
    @model.knitted[Int(part)].push(Made { changes: made, worked: rounds[round - 1] })
  }

  expect printed == @folder.attempt(:next(part.name))
}

fn Driver.unravel(edit self, part: Part, round: Int) {
  printed = @folder.attempt(:unravel(part.name, round))
  var changed = copy @model
  changed.unravel(part, max(round, 0))
  expect (printed is not none) == (round >= 0 and changed.first_moved(:yoke) is none)
  text = printed else return
  @model = changed
  if @model.can_finish() {
    expect text.cut('\n').1 == @folder.attempt(:next(part.name))
  } else {
    expect @model.sweater.sources().has(part) and text.contains("\nTo go on: yoke")
  }
}

fn Driver.change(edit self, part: Part, round: Int, tweak: Tweak, only: Bool) {
  rounds = @model.rounds(part) else []
  is_late = round <= @model.done(part)
  lacking = @model.meant_for(part).first_where(each => {
    (each.round, each.tweak) == (round, tweak)
      and @model.standing(part, rounds, each) == "was knitted without it"
  })

  meant = lacking else Meant {
    number: (@model.meant.last()?.number else 0) + 1,
    part,
    round,
    tweak,
    only,
    were_split: @model.sweater.right is not none,
  }

  printed = @folder.attempt(change_command(part, tweak.words(), round, only))
  fits = tweak_fits(tweak, round, rounds, is_late)
  var changed = copy @model
  if lacking is none { changed.meant.push(meant) }
  if is_late and fits { changed.remember(part, meant) }
  keeps_yoke = changed.first_moved(:yoke) is none
    and changed.yoke_survives_unraveling(changed.parts_with(meant.number))
  keeps_colors = tweak is :note or not @model.is_redrawn_from(part, round)
  expect (printed is not none)
    == (fits and keeps_colors and keeps_yoke and changed.survives_unraveling())
  text = printed else return

  (was, now) = (@model.fabrics()[Int(part)], changed.fabrics()[Int(part)])
  changed.readings = yarn_model.with_shared_gains(@model.readings, meant.number)
    .map(reading => reading.recounted(meant.number, round, was, now))
  expect text.starts_with("Change {meant.number} on {meant.part.name}, round {round}: ")
  expect text.contains("  {part.name} has it.") == is_late
  expect_new_misses(text, @model, changed)
  expect_new_ends(text, part, @model, changed)
  expect_cut_offs(text, changed)
  @model = changed
}

// Whether the tweak can take effect on this round of a piece that has these rounds.
fn tweak_fits(tweak: Tweak, round: Int, rounds: [Worked], is_late: Bool) -> Bool {
  match tweak {
    :add(_) => not is_late and round <= rounds.size + 1
    :skip(count) => not is_late and round + count <= rounds.size + 1
    :recolor(_) => not is_late and round <= rounds.size
    :skip_shaping => rounds.get(round - 1)?.has_planned_shaping else false
    :taper(_) | :note => round <= rounds.size
  }
}

fn Driver.forget(edit self, unwanted: Int) {
  var changed = copy @model
  changed.meant.retain(meant => meant.number != unwanted)
  changed.readings = yarn_model.without_change(@model.readings, unwanted)
  is_knitted = @model.knitted.any(
    rounds => rounds.any(made => made.changes.any(each => each.number == unwanted))
  )
  parts = @model.parts_with(unwanted)
  keeps_yoke = changed.is_in_order()
    and (changed.yoke_survives_unraveling(parts) or not @model.yoke_survives_unraveling(parts))
  printed = @folder.attempt(:forget(unwanted))
  expect (printed is not none)
    == (changed.meant != @model.meant
      and not is_knitted
      and changed.readings.all(reading => reading.quarters_knitted >= 0)
      and keeps_yoke
      and changed.survives_unraveling())
  expect_new_misses(printed else return, @model, changed)
  @model = changed
}

fn Driver.revise(edit self, part: Part, revision: Revision, remedy: Remedy) {
  before = @model.sweater
  @model.sweater.revise(part, revision)
  @folder.pattern = @model.sweater.text()
  if @keeps_revision(remedy) { return }
  @model.sweater = before
  @folder.pattern = before.text()
}

// Tries the commands on a pattern that has just been edited. Returns false if the edit is undone.
fn Driver.keeps_revision(edit self, remedy: Remedy) -> Bool {
  for part in reverse Part.all {
    moved = @model.first_moved(part) else continue
    for command in [Command.status, :changes, done_command(part)] {
      expect @folder.attempt(command) is none
    }

    if remedy is :undo { return false }
    expect @folder.attempt(:unravel(part.name, moved - 1)) is not none
    @model.unravel(part, moved - 1)
  }

  expect_reports(@model, edit @folder)
  @model.survives_unraveling()
}

// Each shade starts as one ball of 10 g.
fn Driver.weigh(edit self, shade: Shade, scale: Scale) {
  latest = @model.readings.last_where(reading => reading.shade == shade)
  had = latest.map(reading => reading.kept + reading.bought) else 1000
  kept = match scale {
    :lighter(loss) | :with_new_ball(loss) => max(had - loss, 0)
    :unchanged => had
    :empty => 0
  }

  bought = if scale is :with_new_ball(_) { 1000 } else { 0 }
  quarters_knitted = yarn_model.quarters_knitted(@model.fabrics(), shade)
  rounds_done = Map.of(Part.all, part => (copy part.name, @model.done(part)))
  reading = Reading { shade, kept, bought, quarters_knitted, rounds_done }
  @model.readings.push(reading)

  new_ball: Text? = if bought > 0 { in_grams(bought) } else { none }
  printed = @folder.attempt(weigh_command(shade, in_grams(kept), new_ball))
  expect printed == yarn_model.receipt(reading, latest) + @model.verdicts()[Int(shade)]
}

fn Driver.unweigh(edit self, shade: Shade) {
  latest = @model.readings.find_last_where(reading => reading.shade == shade)
  printed = @folder.attempt(:unweigh(shade.title))
  expect (printed is none) == (latest is none)
  if latest is some(at) { _ = @model.readings.remove(at) }
}
