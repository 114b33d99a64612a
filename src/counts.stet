// Counts are printed without commas, as they're typed, since commas separate a round's runs.

pub fn rounds(count: Int) -> Text {
  if count == 1 { "1 round" } else { "{count} rounds" }
}

pub fn stitches(count: Int) -> Text {
  if count == 1 { "1 stitch" } else { "{count} stitches" }
}
