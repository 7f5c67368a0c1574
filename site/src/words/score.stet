// An amount of applause, with its commas and a proper minus sign.
pub fn score(applause: Int) -> Text { applause.with_commas().replace("-", "−") }

// A change in the applause, which always has a sign.
pub fn signed(change: Int) -> Text {
  if change < 0 { score(change) } else { "+{score(change)}" }
}

expect score(-1045) == "−1,045" and score(0) == "0"
