// An amount of applause, with its commas and a proper minus sign.
pub fn score(applause: Int) -> Text { applause.with_commas().replace("-", "−") }

expect score(-1045) == "−1,045" and score(0) == "0"
