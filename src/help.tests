// Puts a page on one line, so that a test needn't know where its lines break.
fn unwrapped(page: Str) -> Text { page.words().list().join(" ") }

test "help gives the limits on undos and on being away" {
  expect unwrapped(commands).contains(
    each(
      "just placed, up to three times a turn,",
      "if they've all been away for a minute leave",
      "if everyone was, you have ten minutes",
    )
  )
}

test "the rules give the limits on undos, cues, being away and kept rings" {
  expect unwrapped(rules).contains(
    each(
      "can be taken back three times at most.",
      "and up to three cues.",
      "has been away for 60 seconds without a break,",
      "the ring is kept for ten minutes,",
      "the longest kept of more than 1,000.",
    )
  )
}

test "the help for planning says how many spots and cards a plan has" {
  expect planning.contains(each(" six spots:", "spend up to three of"))
}

test in_minutes {
  1m  => "a minute"
  10m => "ten minutes"
  15m => "15 minutes"
}
