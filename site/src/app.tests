import test_tabs { BoundingBox, css, open_tab, wait }
import ./helpers/page_readings { faces, is_undo_dimmed, picks_left, points, saved_game }
import ./helpers/page_steps { open_game, open_page, press_keys, start_new_game, take_dice }
import ./helpers/sample_games { one_to_six, pentagram_path }

with test_tabs

test "a first visit has two bare hoops and six dice" {
  tab = open_tab("/")
  expect tab.count(css(".player .peg")) == 26
  expect tab.count(css(".die")) == 6 and tab.count(css(".dream")) == 2
  expect points(tab) == ["0", "0", "0", "0"]
  expect picks_left(tab) == ["25 picks left", "25 picks left"]
}

test "the faint star on a bare hoop is nowhere near a peg" {
  tab = open_game(0)
  star = tab.bounding_box(css(".seat-first .dream"))
  expect not tab.bounding_boxes(css(".seat-first .peg")).any(peg => peg.overlaps(star))
}

test "each die shows its number" {
  tab = open_game(10)
  expect tab.is_visible("Roll 3 of 10")
  expect List.filled_by(6, slot => tab.count(css("#die-{slot} .pip"))) == [6, 1, 5, 2, 3, 4]
}

test "points are at risk until a snap loses them or a star banks them" {
  tab = open_game(0)
  take_dice(tab, [0, 1, 2, 3, 4, 0, 1])
  expect points(tab) == ["3", "0", "1", "0"]
  expect tab.count(css(".seat-second .strand")) == 3
  expect tab.texts(css(".lit b")) == ["+6", "+3"]

  take_dice(tab, [2, 3])
  expect points(tab) == ["0", "11", "0", "0"]
  expect tab.count(css(".strand")) == 0
  expect picks_left(tab) == ["20 picks left", "21 picks left"]
}

test "a long thread keeps the top bonus lit" {
  expect open_game(18, rolls: [[1, 1, 1, 1, 1, 1]]).texts(css(".lit b")) == ["+21", "+21"]
}

test "a game's sixty dice have every number among them" {
  tab = open_tab("/")
  start_new_game(tab)
  record = saved_game(tab)
  for number in 1..=6 {
    expect record.rolls.any(roll => roll.any(die => die == number))
  }
}

test "a hoop draws its star, its open strand, its start and its tip" {
  tab = open_game(11)
  expect tab.count(css(".bead")) == 5 and tab.count(css(".dream")) == 0
  expect tab.attribute(css(".seat-first .star"), "d") == pentagram_path
  expect tab.attribute(css(".seat-first .strand"), "d") == "M46.5,-88.5 L-66.3,74.9"
  expect tab.attribute(css(".seat-first .start"), "transform") == "translate(46.5 -88.5)"
  expect tab.attribute(css(".seat-first .tip"), "cx") == "-66.3"
}

test "a double click takes one die" {
  tab = open_game(0)
  tab.double_click(css("#die-0"))
  expect tab.texts(css(".taken .caption")) == ["Sun"]
}

test "a reload keeps the game" {
  tab = open_game(8)
  take_dice(tab, [3])
  tab.reload()
  expect points(tab) == ["0", "11", "0", "0"]
}

test "a reload doesn't throw a first visit's dice again" {
  tab = open_tab("/")
  before = tab.screen()
  tab.reload()
  expect tab.screen() == before
}

test "however a game began, a second tab and a reload show the same one" {
  (is_damaged, starts_anew, picks) = (each(false, true), each(false, true), each(false, true))
  tab = if is_damaged { open_page(game: "damaged") } else { open_page() }
  if starts_anew {
    start_new_game(tab)
    wait(1s)
  }

  if picks { take_dice(tab, [0]) }
  wait(3s)

  // Another version may be able to read the old game, so it's left alone until someone plays.
  if is_damaged and not starts_anew and not picks {
    expect tab.stored(:local, "game") == "damaged"
    return
  }

  before = tab.screen()
  expect open_tab("/").screen() == before and tab.screen() == before
  tab.reload()
  expect tab.screen() == before
}

test "the game goes on when the browser can't save it" {
  tab = open_game(7)
  tab.set_storage_full(true)
  take_dice(tab, [2, 3])
  expect points(tab) == ["0", "11", "0", "0"]
}

test "while storage is full, a reload goes back to the last save, even in an earlier roll" {
  tab = open_game(0, rolls: one_to_six)
  press_keys(tab, ["1", "2", "3", "4"])
  tab.set_storage_full(true)
  tab.press("5")
  expect tab.is_visible("Moon, take a die") and tab.is_visible("Roll 2 of 10")
  expect is_undo_dimmed(tab)
  tab.reload()
  expect tab.is_visible("Sun, take a die") and tab.is_visible("Roll 1 of 10")
  expect faces(tab) == [5, 6] and picks_left(tab) == ["23 picks left", "23 picks left"]
}

test "a damaged save gives way to a new game" {
  damaged = `{"ring":"classic","rolls":[[9]],"picks":[0]}`
  tab = open_page(game: damaged)
  tab.click(css("#die-0"))
  expect tab.count(css(".seat-first .strand")) == 1
  expect tab.stored(:local, "game.unread") == damaged
}

test "a number key takes that die, once, if it's on the table" {
  tab = open_game(0)
  tab.press("3")
  expect tab.count(css(".taken")) == 0
  tab.key_down("4")
  wait(1s)
  tab.key_repeat("4")
  tab.key_up("4")
  tab.press("1")
  expect tab.texts(css(".moves p")) == ["Sun took a 4.", "Moon took a 1."]
}

test "each number has its key" {
  number = each(1..7)
  tab = open_game(0, rolls: [[6, 1, 5, 2, 3, 4]])
  tab.press("{number}")
  expect tab.texts(css(".moves p")) == ["Sun took a {number}."]
}

test "holding Enter on a die doesn't take the next roll's die too" {
  tab = open_game(4)
  tab.focus(css("#die-4"))
  tab.key_down("enter")
  wait(1s)
  tab.key_repeat("enter")
  expect tab.is_visible("Roll 2 of 10") and tab.count(css(".taken")) == 0
}

test "keys don't play the game behind a dialog" {
  tab = open_game(0)
  tab.press(each("n", "?"))
  tab.press("4")
  expect tab.count(css(".taken")) == 0
  tab.press("escape")
  tab.press("4")
  expect tab.count(css(".taken")) == 1
}

test "with Ctrl or Alt, a number takes no die, and U undoes nothing" {
  modifier = each("ctrl", "alt")
  tab = open_game(0, rolls: one_to_six)
  tab.press("{modifier}+4")
  expect picks_left(tab) == ["25 picks left", "25 picks left"]
  press_keys(tab, ["4", "{modifier}+u"])
  expect picks_left(tab) == ["24 picks left", "25 picks left"]
}

test "muting outlasts a reload" {
  tab = open_tab("/")
  tab.click("Mute")
  tab.reload()
  tab.click("Unmute")
  expect tab.is_visible("Mute")
}

type Arrangement = stacked | tray_below | tray_between

fn is_above(a: BoundingBox, b: BoundingBox) -> Bool { a.y + a.height <= b.y }
fn is_left_of(a: BoundingBox, b: BoundingBox) -> Bool { a.x + a.width <= b.x }

test "the hoops and the tray change places at widths of 620 and 1100" {
  set_time_limit(120s)
  (width, height, arrangement) = each(
    (619, 900, Arrangement.stacked),
    (620, 900, Arrangement.tray_below),
    (1099, 1200, Arrangement.tray_below),
    (1100, 1200, Arrangement.tray_between),
  )
  tab = open_game(0, rolls: one_to_six)
  tab.resize(width, height)
  sun = tab.bounding_box(css(".seat-first .hoop"))
  moon = tab.bounding_box(css(".seat-second .hoop"))
  tray = tab.bounding_box(css(".tray"))
  expect match arrangement {
    :stacked => is_above(moon, sun) and is_above(sun, tray)
    :tray_below => is_left_of(sun, moon) and sun.y == moon.y and is_above(sun, tray)
    :tray_between => is_left_of(sun, tray) and is_left_of(tray, moon) and sun.y == moon.y
  }
}

test "the hoops, the dice and the nudge buttons fit the screen, without overlapping" {
  set_time_limit(120s)
  (width, height) = each((320, 568), (390, 700), (844, 390), (820, 1100), (1366, 650))
  tab = open_game(12)
  tab.resize(width, height)
  expect not tab.overflows_horizontally(css("html"))
  boxes = tab.bounding_boxes(css(".board, .dice, .nudge-buttons, .tools, h1"))
  for i, box in boxes {
    expect box.x + box.width <= F64(width) and box.y + box.height <= F64(height)
    expect not boxes[..i].any(other => box.overlaps(other))
  }

  // A thumb needs 44 pixels.
  expect tab.bounding_boxes(css(".nudge-buttons button"))
      .count(box => min(box.width, box.height) >= 44.0)
    == 2
}

test "on a phone, the star bonus shows, and no words touch a hoop" {
  set_time_limit(120s)
  (width, height) = each((390, 844), (320, 568))
  is_over = each(false, true)
  tab = open_game(if is_over { 50 } else { 8 })
  tab.resize(width, height)
  expect tab.texts(css(".lit b, .needed")).join(", ")
    == if is_over { "" } else { "Closes with a 5, +6" }
  hoop = tab.bounding_box(css(".seat-first .board"))
  for box in tab.bounding_boxes(css(".player :is(h2, dt, .prospects p, .rung)")) {
    expect box.x + box.width + 3.0 < hoop.x
  }
}

test "on a phone that's held sideways, the last move is in sight" {
  tab = open_game(9)
  tab.resize(667, 375)
  move = tab.bounding_box(css(".moves p:last-child"))
  expect move.y + move.height <= 375.0
}

test "on a small screen, every dialog opens with its title in sight" {
  set_time_limit(120s)
  (width, height) = each((320, 568), (667, 375))
  tab = open_game(50)
  tab.resize(width, height)
  for tool in ["How to play", "Best stars", "New game"] {
    tab.click(tool)
    wait(1s)
    expect tab.bounding_box(css("dialog h2")).y >= tab.bounding_box(css("dialog")).y >= 0.0
    tab.press("escape")
  }
}
