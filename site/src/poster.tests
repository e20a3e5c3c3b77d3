import test_tabs { css }
import ./helpers/page_steps { open_game }
import ./helpers/sample_games { pentagram_path, seeded_record, whole_game }
import ./ring { Die }

// The shapes in one of the picture's groups.
fn shapes_in(picture: Str, id: Str) -> List<Text> {
  line =
    picture.lines().first_where(it => it.contains("<g id=\"{id}\"")) else panic("no such group")
  line.split('<').list().filter(tag => tag.ends_with("/>")).map(tag => Text(tag))
}

test "each player saves their own star, with their own score" with test_tabs {
  tab = open_game(50, rolls: whole_game, rival: :tassel)
  tab.click(css(".seat-first .save"))
  tab.click(css(".seat-second .save"))
  files = tab.downloads()
  expect files.map(file => file.name) == ["peg-star-casopix-11.svg", "peg-star-casopea-1.svg"]

  (yours, theirs) = (files[0].text(), files[1].text())
  expect yours.contains(">11 points · 5 crossings + 6 for 1 star<")
  expect yours.contains(">Wound by you against Tassel ·")
  expect ["stars", "crossings", "pegs"].map(id => shapes_in(yours, id).size) == [1, 5, 13]
  expect shapes_in(yours, "stars")[0].contains(pentagram_path)
  expect shapes_in(yours, "stars")[0].contains("#ffc857")
  expect theirs.contains(">1 point · 0 crossings + 1 for 1 star<")
}

test "a player who closed nothing still has their threads to keep" {
  dice: List<Die> = [4, 4, 6, 5, 1, 2]
  picture = svg(Keepsake { seat: :first, winder: "Sun", opponent: "Moon", ring: :classic, dice })
  expect ["loose", "stars", "crossings"].map(id => shapes_in(picture, id).size) == [2, 0, 0]
  expect picture.contains(">0 points · No thread was closed<")
}

test "a picture has all of its player's stars and crossings, on every ring" {
  (ring, seat) = (each(Ring.all), each(Seat.all))
  record = seeded_record(ring, 1)
  (hoop, picture) = (record.replay().hoop(seat), svg(Keepsake(record, seat)))
  expect ["stars", "crossings", "pegs"].map(id => shapes_in(picture, id).size)
    == [hoop.stars.size, hoop.banked_crossings(), ring.pegs]
  for i, star in hoop.stars {
    expect shapes_in(picture, "stars")[i].contains(path_along(ring, star.strands))
  }
}

test "a picture adds up several stars" {
  // These are two triangles, one peg apart, and each side of the second crosses two of the first.
  dice: List<Die> = [2, 2, 2, 2, 2, 2]
  picture = svg(Keepsake { seat: :first, winder: "Sun", opponent: "Moon", ring: :tight, dice })
  expect picture.contains(">8 points · 6 crossings + 2 for 2 stars<")
}
