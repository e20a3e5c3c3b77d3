test "each number is as likely as any other, in each place and after each number" {
  var by_place = Map<(Int, Int), Int>(), by_previous = Map<(Int, Int), Int>(), previous = 1
  for _ in 0..3600 {
    for roll in deal(:classic, none).rolls {
      for place, die in roll {
        by_place.get_or_insert((place, die), 0) += 1
        by_previous.get_or_insert((previous, die), 0) += 1
        previous = die
      }
    }
  }

  // Each count should be 6,000, with a standard deviation of about 80.
  for counts in [by_place, by_previous] {
    expect counts.size == 36 and counts.all((_, count) => 5500 < count < 6500)
  }
}
