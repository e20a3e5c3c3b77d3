fn star(winder: Str, take dice: List<Die>) -> Keepsake {
  Keepsake { seat: :first, winder, opponent: "Moon", ring: :classic, dice }
}

test "a full shelf drops its lowest star, and the newest of those that tie" {
  var shelf = Shelf()
  for i in 1..=9 { shelf.offer(star("{i}", [3, 3, 4])) }
  shelf.offer(star("best", [4, 4, 4, 4, 5]))
  shelf.offer(star("best", [4, 4, 4, 4, 5]))
  expect shelf.stars.map(it => it.winder) == ["best", "1", "2", "3", "4", "5", "6", "7"]
}

test "a star is wound again on its own ring" {
  expect Keepsake { ..star("Sun", [2, 2, 2]), ring: :tight }.hoop().score() == 1
}
