// What a player's side of the table shows.
import test_tabs { BrowserTab, css }
import ./game { Game, Pick }
import ./geometry { path_along, peg_point }
import ./helpers/page_readings { nudges, picks_left, points }
import ./helpers/page_steps { open_game, open_record, press_keys, take_dice }
import ./helpers/sample_games { one_to_six, seeded_record }
import ./ring { Die, Ring }

with test_tabs

// The rules and the geometry have their own checks, so here they say what the screen should have.
fn expect_side(tab: BrowserTab, game: Game, seat: Seat) {
  (side, hoop) = (".player.seat-{seat.name}", game.hoop(seat))
  expect tab.texts(css("{side} dd")) == ["{hoop.at_risk()}", "{hoop.score()}"]
  expect tab.count(css("{side} .token:not(.spent)"))
    == if game.is_over() { 0 } else { game.nudges(seat) }
  numbers: List<Die> = [1, 2, 3, 4, 5, 6]
  closing =
    numbers.filter(die => not game.is_over() and hoop.after(die).stars.size > hoop.stars.size)
  expect tab.texts(css("{side} .needed")) == closing.map(die => "Closes with a {die}")
  expect [".star", ".bead", ".strand"].map(part => tab.count(css("{side} {part}")))
    == [hoop.stars.size, hoop.banked_crossings(), hoop.thread.strands.size]
  for star in hoop.stars {
    expect tab.count(css("{side} .star[d='{path_along(hoop.ring, star.strands)}']")) == 1
  }

  for strand in hoop.thread.strands {
    expect tab.count(css("{side} .strand[d='{path_along(hoop.ring, [strand])}']")) == 1
  }

  (start, tip) = (peg_point(hoop.ring, hoop.thread.start), peg_point(hoop.ring, hoop.thread.tip()))
  expect tab.attribute(css("{side} .start"), "transform") == "translate({start.x} {start.y})"
  for part in [".tip", ".peg"] {
    expect tab.count(css("{side} {part}[cx='{tip.x}'][cy='{tip.y}']")) == 1
  }
}

fn expect_aim(tab: BrowserTab, game: Game, ring: Ring, pick: Pick) {
  step = game.preview(pick) else panic("the die can't be taken")
  color = match step.outcome {
    :winds => "winds"
    :closes(_, _) => "closes"
    :snaps(_) => "snaps"
  }

  (path, rim) = (path_along(ring, [step.strand]), peg_point(ring, step.strand.to, radius: 121.0))
  expect tab.count(css("#die-{pick.slot}.{color}")) == 1
  expect tab.count(css("#die-{pick.slot} .pip")) == step.die
  expect tab.attribute(css(".aimed"), "d") == path
  expect tab.count(css(".active .crossing")) == step.crossed.size
  expect tab.count(css(".active .{color} .route[d='{path}']")) == 1
  expect tab.count(css(".active .landing[transform^='translate({rim.x} {rim.y})']")) == 1
}

test "the page shows the game as it stands after every pick, on every ring" {
  set_time_limit(120s)
  ring = each(Ring.all)
  var record = seeded_record(ring, 1), game = Game(ring, record.rolls)
  picks = replace(edit record.picks, [])
  tab = open_record(record)
  for pick in picks {
    if pick.nudge is some(way) { tab.click(way.label) }
    tab.hover(css("#die-{pick.slot}"))
    expect_aim(tab, game, ring, pick)
    take_dice(tab, [pick.slot])
    _ = game.pick(pick)
    for seat in Seat.all { expect_side(tab, game, seat) }
  }

  expect Seat.all.any(seat => game.hoop(seat).stars.size > 1)
  expect picks.any(pick => pick.nudge is not none)
}

test "a way home that would snap isn't shown, and only a plain snap wins a nudge back" {
  tab = open_game(0, rolls: one_to_six)
  press_keys(tab, ["+", "5", "1"])
  expect nudges(tab) == ["2 nudges", "3 nudges"] and tab.count(css(".needed")) == 0

  is_nudged = each(false, true)
  if is_nudged { tab.press("+") }
  tab.press("6")
  expect tab.has_text(css(".moves"), "snapped the thread")
  expect nudges(tab) == [if is_nudged { "1 nudge" } else { "3 nudges" }, "3 nudges"]
}

test "points are at risk until a snap loses them or a star banks them" {
  tab = open_game(0)
  take_dice(tab, [0, 1, 2, 3, 4, 0, 1])
  expect points(tab) == ["3", "0", "1", "0"]
  expect tab.count(css(".seat-second .strand")) == 3
  expect tab.texts(css(".lit b")) == ["+6", "+3"]

  take_dice(tab, [2, 3])
  expect points(tab) == ["0", "11", "0", "0"]
  expect tab.count(css(".strand")) == 0
  expect picks_left(tab) == ["20 picks left", "21 picks left"]
}

test "a long thread keeps the top bonus lit" {
  expect open_game(18, rolls: [[1, 1, 1, 1, 1, 1]]).texts(css(".lit b")) == ["+21", "+21"]
}
