import ./helpers { swum_to }

// The day of the mishap that a season's upset cites.
fn cited_day(seed: Int, number: Int) -> Int? {
  upset = swum_to(seed, number).news.upset else panic("these seasons have upsets")
  upset.mishap?.entry.day
}

test cited_day {
  2762, 2 => 12    // That's her first day in front.
  0, 1    => 18    // That's the day that she is passed.
  124, 1  => 19    // She is hurt on days 15, 19, 24 and 27, and passed on day 23.
  129, 1  => none  // She is hurt on day 7, and leads from day 11.
  245, 1  => none  // She is passed on day 18, and hurt on day 19.
}
