import ./helpers { seeded_record }

fn star(winder: Str, take dice: List<Die>) -> Keepsake {
  Keepsake { seat: :first, winder, opponent: "Moon", ring: :classic, dice }
}

test "a full shelf drops its lowest star, and the newest of those that tie" {
  var shelf = Shelf()
  for i in 1..=9 { shelf.offer([star("{i}", [3, 3, 4])]) }
  shelf.offer([star("best", [4, 4, 4, 4, 5])])
  shelf.offer([star("best", [4, 4, 4, 4, 5])])
  expect shelf.stars.map(it => it.winder) == ["best", "1", "2", "3", "4", "5", "6", "7"]
}

test "a star is wound again on its own ring" {
  expect Keepsake { ..star("Sun", [2, 2, 2]), ring: :tight }.hoop().score() == 1
}

test "an undone ending gives back the stars that it pushed off a full shelf" {
  var shelf = Shelf()
  for i in 1..=8 { shelf.offer([star("{i}", [3, 3, 4])]) }
  var record = Record { ..seeded_record(:classic, 1), rival: each(none, :tassel) }
  before = copy shelf

  // Each tab that's open follows the game.
  for _ in 0..each(1, 2) { shelf.follow(record) }
  expect shelf.stars.last()?.winder == if record.rival is none { "6" } else { "7" }
  record.undo(copy record)
  shelf.follow(record)
  expect shelf == before
}

test "a later game, finished or not, takes down no star of an earlier one" {
  var shelf = Shelf(), later = seeded_record(:classic, 2)
  shelf.follow(seeded_record(:classic, 1))
  earlier_stars = copy shelf.stars
  if each(true, false) { shelf.follow(later) }
  later.undo(copy later)
  shelf.follow(later)
  expect shelf.stars == earlier_stars and earlier_stars.size == 2
}

test "a second ending replaces the first, though the shelf never heard of the undo" {
  first = seeded_record(:classic, 1)
  var second = copy first, shelf = Shelf()
  second.undo(first)
  other_pick = second.replay()
      .legal_picks()
      .first_where(
        pick => pick != first.picks[49]
          and second.replay().preview(pick)?.die != first.replay().moves[49].step.die
      )
    else panic("there's no other pick")
  second.picks.push(other_pick)
  shelf.follow(first)
  shelf.follow(second)
  expect shelf.stars.size == 2 and peoples_stars(second).all(it => shelf.stars.has(it))
}
