test "a star is wound again on its own ring" {
  dice: List<Die> = [2, 2, 2]
  keepsake = Keepsake { seat: :first, winder: "Sun", opponent: "Moon", ring: :tight, dice }
  expect keepsake.hoop().score() == 1
}
