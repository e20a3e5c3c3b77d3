// Where things are on screens of different sizes, with the usual font. A page test can't set the
// font, so larger ones are tried by test/layout_cases.mjs and test/layout_sweep.mjs.
import test_tabs { BoundingBox, css, wait }
import ./helpers/page_steps { open_game, open_record, take_free_dice }
import ./helpers/sample_games { drafted, one_to_six, rolls_from }
import ./record { Record }
import ./ring { Ring }

with test_tabs

type Arrangement = stacked | tray_below | tray_between

fn is_above(a: BoundingBox, b: BoundingBox) -> Bool { a.y + a.height <= b.y }
fn is_left_of(a: BoundingBox, b: BoundingBox) -> Bool { a.x + a.width <= b.x }

test "the hoops and the tray change places at widths of 620 and 1100" {
  set_time_limit(120s)
  (width, height, arrangement) = each(
    (619, 900, Arrangement.stacked),
    (620, 900, Arrangement.tray_below),
    (1099, 1200, Arrangement.tray_below),
    (1100, 1200, Arrangement.tray_between),
  )
  tab = open_game(0, rolls: one_to_six)
  tab.resize(width, height)
  sun = tab.bounding_box(css(".seat-first .hoop"))
  moon = tab.bounding_box(css(".seat-second .hoop"))
  tray = tab.bounding_box(css(".tray"))
  expect match arrangement {
    :stacked => is_above(moon, sun) and is_above(sun, tray)
    :tray_below => is_left_of(sun, moon) and sun.y == moon.y and is_above(sun, tray)
    :tray_between => is_left_of(sun, tray) and is_left_of(tray, moon) and sun.y == moon.y
  }
}

test "the hoops, the dice and the nudge buttons fit the screen, without overlapping" {
  set_time_limit(120s)
  (width, height) = each((320, 568), (390, 700), (844, 390), (820, 1100), (1366, 650))
  tab = open_game(12)
  tab.resize(width, height)
  expect not tab.overflows_horizontally(css("html"))
  boxes = tab.bounding_boxes(css(".board, .dice, .nudge-buttons, .tools, h1"))
  for i, box in boxes {
    expect box.x + box.width <= F64(width) and box.y + box.height <= F64(height)
    expect not boxes[..i].any(other => box.overlaps(other))
  }

  // A thumb needs 44 pixels.
  expect tab.bounding_boxes(css(".nudge-buttons button"))
      .count(box => min(box.width, box.height) >= 44.0)
    == 2
}

test "on a phone, the star bonus shows, and no words touch a hoop" {
  set_time_limit(120s)
  (width, height) = each((390, 844), (320, 568))
  is_over = each(false, true)
  tab = open_game(if is_over { 50 } else { 8 })
  tab.resize(width, height)
  expect tab.texts(css(".lit b, .needed")).join(", ")
    == if is_over { "" } else { "Closes with a 5, +6" }
  hoop = tab.bounding_box(css(".seat-first .board"))
  for box in tab.bounding_boxes(css(".player :is(h2, dt, .prospects p, .rung)")) {
    expect box.x + box.width + 3.0 < hoop.x
  }
}

test "on a phone that's held sideways, the last move is in sight" {
  tab = open_game(9)
  tab.resize(667, 375)
  move = tab.bounding_box(css(".moves p:last-child"))
  expect move.y + move.height <= 375.0
}

test "on a small screen, every dialog opens with its title in sight" {
  set_time_limit(120s)
  (width, height) = each((320, 568), (667, 375))
  tab = open_game(50)
  tab.resize(width, height)
  for tool in ["How to play", "Best stars", "New game"] {
    tab.click(tool)
    wait(1s)
    expect tab.bounding_box(css("dialog h2")).y >= tab.bounding_box(css("dialog")).y >= 0.0
    tab.press("escape")
  }
}

test "on a phone that's held sideways, the first rivals are in sight" {
  tab = open_game(0, rival: :bobbin)
  tab.resize(667, 375)
  tab.click("New game")
  wait(1s)
  expect tab.bounding_box(css(".choice", showing: "Bobbin")).y >= tab.bounding_box(css("dialog")).y
}

test "Undo suits a thumb, and is a thumb's width from every die and nudge" {
  set_time_limit(120s)
  (width, height) = each((320, 568), (375, 667), (390, 844), (667, 375), (844, 390), (1366, 650))

  // Moon is to pick, with a die on the rim at the top of its hoop and more to the left of that.
  tab = open_record(drafted([1, 1], [5], [6, 5, 4]))
  tab.resize(width, height)
  wait(1s)
  undo = tab.bounding_box("Undo")
  expect min(undo.width, undo.height) >= 44.0
  expect min(undo.x, undo.y) >= 0.0 and undo.x + undo.width <= F64(width)
  expect not tab.overflows_horizontally(css("html"))
  expect not tab.bounding_boxes(css("h1, .tools")).any(box => box.overlaps(undo))
  for box in tab.bounding_boxes(css(".die, .landing, .nudge-buttons button")) {
    across = max(box.x - undo.x - undo.width, undo.x - box.x - box.width)
    expect max(across, box.y - undo.y - undo.height) >= 44.0
  }
}

test "beside every peg, a rim die takes no click from outside its hoop's square" {
  set_time_limit(120s)
  ring = each(Ring.all)
  tab = open_record(Record { ring, rival: none, rolls: rolls_from(one_to_six) })
  var places = Set<Text>()
  for _ in 0..20 {
    for side in [".seat-first", ".seat-second"] {
      if tab.count(css("{side} .landing")) == 0 { continue }
      hoop = tab.bounding_box(css("{side} .hoop"))
      for die in tab.bounding_boxes(css("{side} .landing")) {
        (x, y) = (die.x - hoop.x, die.y - hoop.y)
        expect [x, y, hoop.width - x - die.width, hoop.height - y - die.height].all(
          gap => gap > -0.1
        )
        places.add("{x.round()} {y.round()}")
      }
    }

    take_free_dice(tab, 1)
  }

  expect places.size == ring.pegs
}
