// Runs drawn commands in memory, and compares what they print with the slow model in model/.
import ./driver/folder { Folder, change_command, done_command, weigh_command }
import ./driver/printed_round { expect_round }
import ./driver/steps { Loss, Scale, Step, expect_agreement }
import ./model/knitter { Knitter, with_yoke }
import ./model/sweater {
  Design, Motif, Part, Revision, Rhythm, Small, Spare, Stretch, Sweater, Taper, Tweak, Width, Yoke,
}
import ./model/yarn as yarn_model { Shade }

type Sleeve = Part where it is :left | :right

fn shortest(motif: Motif, is_centered: Bool = false) -> Stretch {
  Stretch { motif, rounds: 1, is_centered }
}

fn increase_at_end(count: Small) -> Taper {
  Taper { count, is_decrease: false, spot: :end, is_second_panel_only: false }
}

// The body and the sleeves have the same design.
fn fixed_sweater(widths: [Width; 2], stretches: [Stretch; 3], rhythm: Rhythm? = none) -> Sweater {
  design = Design { widths, stretches, rhythms: [rhythm, none, none] }
  Sweater { sleeve: design, body: design }
}

// Any round of this sweater can take an increase at its ends.
fn unshaped_sweater() -> Sweater {
  first = shortest(:peerie, is_centered: true)
  fixed_sweater([7, 9], [first, Stretch { ..first, motif: :wave }, Stretch { ..first, motif: :b }])
}

fn mended_sweater(sleeve: Design, body: Design) -> Sweater {
  Sweater { sleeve: sleeve.mended(), body: body.mended() }
}

test "every piece can be followed from the cast-on to the end" (
  sleeve: Design,
  body: Design,
  yoke: Yoke?,
) {
  set_time_limit(120s)
  var sweater = mended_sweater(sleeve, body)
  if yoke is some(drawn) { sweater = with_yoke(sweater, drawn) }
  var folder = Folder.of(sweater)
  for part in sweater.parts() {
    var printed = folder.attempt(:next(part.name))
    for worked in Knitter { sweater }.rounds(part) else panic("a mended design can be knitted") {
      expect_round(printed else "", worked)
      printed = folder.attempt(done_command(part))
    }

    expect printed?.starts_with("{part.name} is finished") == true
  }
}

test "every printed round agrees with the model" (sleeve: Design, body: Design, steps: List<Step>) {
  set_time_limit(120s)
  expect_agreement(Sweater { sleeve, body: body.mended() }, steps)
}

// Steps that are drawn freely seldom meet in the order that a rule needs. So each test from here
// fixes the order for one subject, and varies the rest.

test "an edit to a knitted stretch agrees with the model" {
  set_time_limit(120s)
  first = shortest(each(Motif.all))
  second = shortest(each(Motif.all))
  edited = each(Stretch { ..first, rounds: 2 }, second)
  expect_agreement(fixed_sweater([5, 6], [first, second, first]), [
    :knit(:body, 4),
    :knit(:body, 4),
    :revise(:body, :stretch(0, edited), :unravel),
  ])
}

test "changes before and after a split agree with the model" (
  sleeve: Design,
  tweaks: [(Sleeve, Small, Tweak, Bool); 4],
  revision: Revision,
  later: [Step; 3],
) {
  set_time_limit(120s)
  var steps = tweaks.map(((part, ahead, tweak, only)) => Step.change(part, ahead, tweak, only))
  steps.insert(2, :revise(:right, :split_or_join, :undo))
  steps.insert(3, :revise(:right, revision, :undo))
  steps.extend(later)
  expect_agreement(mended_sweater(sleeve, sleeve), steps)
}

test "changes that make others miss agree with the model" (
  last_changes: [(Small, Tweak); 3],
  shifts: [(Bool, Small, Bool, Step); 3],
  unwanted: Small,
) {
  set_time_limit(120s)
  var steps: List<Step> = [:change(:left, 4, :skip_shaping, false)]
  for (distance, tweak) in last_changes {
    steps.push(:change_near_end(:left, distance, tweak, false))
  }

  for (is_added, count, only, other_step) in shifts {
    steps.push(:change(:right, 1, if is_added { :add(count) } else { :skip(count) }, only))
    steps.push(other_step)
  }

  steps.push(:forget(unwanted))
  rhythm = Rhythm { taper: increase_at_end(1), first: 2, interval: 2, times: 3 }
  expect_agreement(fixed_sweater([5, 6], [shortest(:solid); 3], rhythm), steps)
}

// The sources end with the stretch that the yoke begins with, so that its chart may carry on.
test "a yoke agrees with the model, before and after it's joined" (
  designs: [Design; 2],
  yoke: Yoke,
  is_peerie: Bool,
  changes: [(Part, Small, Tweak, Bool); 5],
  other_steps: [Step; 5],
  later: [Step; 4],
) {
  set_time_limit(120s)
  var sleeve = designs[0], body = designs[1], top = yoke
  if is_peerie { top.design.stretches[0].motif = :peerie }
  sleeve.stretches[2] = top.design.stretches[0]
  body.stretches[2] = top.design.stretches[0]

  var steps = List<Step>()
  for at, step in [
    Step.finish(:right),
    :finish(:left),
    :finish(:body),
    :knit(:yoke, 1),
    :knit(:yoke, 1),
  ] {
    (part, back, tweak, only) = changes[at]
    steps.push(:change_near_end(part, back, tweak, only))
    steps.push(other_steps[at])
    steps.push(step)
  }

  steps.extend(later)
  expect_agreement(with_yoke(mended_sweater(sleeve, body), top), steps)
}

test "weighings between sittings agree with the model" (
  sleeve: Design,
  body: Design,
  sittings: [(Part, Small, [Scale?; 3], Step); 4],
) {
  set_time_limit(120s)
  var steps = List<Step>()
  for (part, count, scales, other_step) in sittings {
    steps.push(:knit(part, count))
    for shade in Shade.all {
      if scales[Int(shade)] is some(scale) { steps.push(:weigh(shade, scale)) }
    }

    steps.push(other_step)
  }

  expect_agreement(mended_sweater(sleeve, body), steps)
}

test "late changes agree with the model" (
  designs: [Design; 2],
  yoke: Yoke,
  changes: [(Bool, u8, Tweak, Bool); 6],
  losses: [Loss; 3],
  other_steps: [Step; 3],
) {
  set_time_limit(120s)
  sittings: [(Part, List<Step>); 3] = [
    (:left, [:knit(:left, 4), :knit(:right, 2)]),
    (:left, [:finish(:left), :finish(:right)]),
    (:yoke, [:finish(:body), :knit(:yoke, 3)]),
  ]

  var steps: List<Step> = [:weigh(:a, :unchanged)]
  for at, (in_hand, knitting) in sittings {
    steps.extend(knitting)
    steps.push(:weigh(:a, :lighter(losses[at])))
    steps.push(other_steps[at])
    for (is_in_hand, pick, tweak, only) in changes[at * 2..at * 2 + 2] {
      steps.push(:change_late(if is_in_hand { in_hand } else { :right }, pick, tweak, only))
    }
  }

  expect_agreement(with_yoke(mended_sweater(designs[0], designs[1]), yoke), steps)
}

test "a late change after a chart is redrawn agrees with the model" (
  sleeve: Design,
  counts: [Small; 2],
  changes: [(u8, Tweak); 3],
) {
  set_time_limit(120s)
  var steps = List<Step>()
  for count in counts {
    steps.extend([:knit(:left, count), :revise(:left, :redraw, :undo), :knit(:left, 4)])
    for (pick, tweak) in changes { steps.push(:change_late(:left, pick, tweak, false)) }
  }

  expect_agreement(mended_sweater(sleeve, sleeve), steps)
}

test "the same late change on both sleeves agrees with the model" {
  tweak = each(Tweak.note, :taper(increase_at_end(2)))
  expect_agreement(unshaped_sweater(), [
    :weigh(:a, :unchanged),
    :finish(:left),
    :finish(:right),
    :weigh(:a, :lighter(600)),
    :change_late(:left, 0, tweak, each(false, true)),
    each(Step.weigh(:a, :lighter(100)), :revise(:right, :split_or_join, :undo)),
    :change_late(:right, 0, tweak, each(false, true)),
  ])
}

test "recounts agree with the model, through unraveling and forgetting" (
  sittings: [(Sleeve, Shade, Loss, Small?, u8, Small, Bool); 6],
) {
  set_time_limit(120s)
  var steps = Shade.all.map(shade => Step.weigh(shade, :unchanged))
  for (part, shade, loss, unraveled, pick, unwanted, only) in sittings {
    weighing = Step.weigh(shade, :lighter(loss))
    steps.extend([
      :knit(part, 3),
      weighing,
      :change_late(part, pick, :taper(increase_at_end(2)), only),
      weighing,
    ])
    if unraveled is some(count) { steps.extend([:unravel(part, count), :forget(unwanted)]) }
  }

  for part in [Part.left, :right] { steps.grow_by(18, :unravel(part, 1)) }
  steps.extend([:forget(2), :forget(1), :forget(3)])
  expect_agreement(unshaped_sweater(), steps)
}

// The tests from here need no model. Each tries one of NOTES.md's rules on the program alone.

type Ball = Int where 0 <= it <= 50
data Entry { kept: Ball, bought: Ball }

// One knitter gets each weighing right, and the other only after some slips. Shade c is weighed
// just once, so it borrows its rate.
test "correcting a weighing gives the same projections as weighing rightly" (
  sittings: [(Bool, [Entry?; 3], Entry); 5],
) {
  var careful = Folder.of(fixed_sweater([7, 9], [shortest(:wave); 3]))
  careful.run_all([weigh_command(:c, "50")])
  var hasty = copy careful
  for (is_a, slips, last) in sittings {
    shade: Shade = if is_a { :a } else { :b }
    var listed_as_new = 0
    for slip in slips.filter_map(maybe => maybe) {
      _ = hasty.attempt(weigh_command(shade, "{slip.kept}", "{slip.bought}"))
      listed_as_new += slip.bought
    }

    _ = hasty.attempt(weigh_command(shade, "{last.kept + listed_as_new}", "{last.bought}"))
    _ = careful.attempt(weigh_command(shade, "{last.kept}", "{listed_as_new + last.bought}"))
    for command in [Command.yarn, done_command(:body)] {
      printed = careful.attempt(command)
      expect printed is not none and hasty.attempt(command) == printed
    }
  }
}

// Some rounds are knitted and a shade is weighed. Then all but one of them may be unraveled.
data Sitting { sleeve: Sleeve, rounds: Small, shade: Shade, grams: Ball, unraveled: Spare }

fn Sitting.carry_out(self, edit folder: Folder) {
  last = folder.rounds_done(@sleeve) + @rounds
  folder.run_all([done_command(@sleeve, last), weigh_command(@shade, "{@grams}")])
  if 0 < @unraveled < @rounds { folder.run_all([:unravel(@sleeve.name, last - @unraveled)]) }
}

// One knitter records a late change by mistake, and the other never does. Both record the same
// true ones before it, and correct the same weighings after it.
test "recording a late change, unraveling and forgetting it leaves no trace" (
  sittings: [(Sitting, u8?); 4],
  pick: u8,
  count: Small,
  corrections: [Shade?; 3],
) {
  var careful = Folder.of(unshaped_sweater())
  for (sitting, true_change) in sittings {
    sitting.carry_out(edit careful)
    at = Int(true_change else continue) % careful.rounds_done(sitting.sleeve)
    careful.run_all([
      change_command(sitting.sleeve, increase_at_end(1).words(), at + 1, only: true),
    ])
  }

  careful.run_all(Shade.all.map(shade => weigh_command(shade, "9")))
  sleeve = sittings[0].0.sleeve
  round = Int(pick) % careful.rounds_done(sleeve) + 1
  var hasty = copy careful
  hasty.run_all([change_command(sleeve, increase_at_end(count).words(), round)])
  later = corrections.filter_map(shade => weigh_command(try shade, "8"))
    + [Command.unravel(sleeve.name, round - 1)]
  careful.run_all(later)
  hasty.run_all(later + [Command.forget(sittings.count(sitting => sitting.1 is not none) + 1)])
  expect hasty.saved == careful.saved
}

test "a late change never alters a weighing from before its round was last knitted" (
  sittings: [Sitting; 4],
  pick: u8,
  count: Small,
) {
  sleeve = sittings[0].sleeve
  var folder = Folder.of(unshaped_sweater())
  var earlier_weighings = List<Int>()  // There's a count for each knitted round.
  for weighings, sitting in sittings {
    sitting.carry_out(edit folder)
    earlier_weighings.grow_to(folder.rounds_done(sleeve), weighings)
  }

  at = Int(pick) % earlier_weighings.size
  before = folder.progress().weighings.map(each => each.lengths_knitted)
  folder.run_all([change_command(sleeve, increase_at_end(count).words(), at + 1)])
  after = folder.progress().weighings.map(each => each.lengths_knitted)
  expect after[..earlier_weighings[at]] == before[..earlier_weighings[at]]
}

// One knitter records each change once, in time. The other records it late on both sleeves, in
// either order. The changes may be the same as each other.
test "recording a shared change late on each like piece gives it to each once" (
  slips: [(Small, Small?); 3],
  first: Sleeve,
  is_second_only: Bool,
) {
  second: Sleeve = if first is :left { :right } else { :left }
  var on_first = List<Command>(), on_second = List<Command>()
  for (round, count) in slips {
    words = if count is some(more) { "increase {more} at start in panel 2" } else { "note tight" }
    on_first.push(change_command(first, words, round))
    on_second.push(change_command(second, words, round, only: is_second_only))
  }

  knitting: List<Command> = [
    weigh_command(:a, "50"),
    done_command(:left, 8),
    done_command(:right, 8),
    weigh_command(:a, "40"),
  ]
  var in_time = Folder.of(unshaped_sweater()), late = Folder.of(unshaped_sweater())
  in_time.run_all(on_first + knitting)
  late.run_all(knitting + on_first + on_second.reversed())
  for command in [Command.changes, :status, :yarn, :next(second.name)] {
    expect late.attempt(command) == in_time.attempt(command)
  }
}
