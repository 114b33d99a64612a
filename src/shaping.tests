fn shaping_of(text: Str, panel_count: Int = 2) -> Shaping {
  var phrase = Phrase(text)
  shaping = read_shaping(edit phrase, panel_count) else panic("that isn't shaping")
  phrase.finish()
  shaping
}

fn due_rounds(text: Str) -> List<Int> {
  var phrase = Phrase(text)
  schedule = read_schedule(edit phrase)
  List.filled_by(100, round => round).filter(round => schedule.is_due(round))
}

expect due_rounds("on round 21") == [21]
expect due_rounds("every 5 rounds from round 26, 3 times") == [26, 31, 36]
expect due_rounds("every round from round 1, 2 times") == [1, 2]

expect due_rounds("every 2 rounds from round 4") fails Refusal {
  message: "expected how many times, from 1 to 10000",
}

test "instructions on the same round add up, panel by panel" {
  shapings = [
    shaping_of("decrease 1 at both ends in each panel"),
    shaping_of("decrease 2 at start in panel 1"),
    shaping_of("increase 1 at end in panel 2"),
    shaping_of("increase 6 evenly in panel 2"),
  ]
  expect combine(shapings, 1) == Shape { at_start: -3, at_end: -1 }
  expect combine(shapings, 2) == Shape { evenly: 6, at_start: -1, at_end: 0 }
}

test "shaping says which panels it's for, if there are several" {
  expect shaping_of("increase 4 evenly", panel_count: 1).panel is none
  expect shaping_of("increase 4 evenly") fails Refusal {
    message: "expected 'in each panel' or one such as 'in panel 1'",
  }

  expect shaping_of("increase 4 evenly in panel 3") fails Refusal {
    message: "this piece has no panel 3",
  }
}
