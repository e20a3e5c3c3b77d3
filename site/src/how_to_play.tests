import test_tabs { css, open_tab }

test "each rule's picture shows what its words say" with test_tabs {
  tab = open_tab("/")
  tab.click("How to play")
  expect tab.texts(css("dialog h3"))
    == ["Skip", "Cross", "Close", "Snap", "Threads and stars", "Nudge", "Undo"]
  expect tab.has_text(css("dialog"), "You begin with three nudges.")
  expect tab.count(css("dialog li:nth-child(1) .skipped")) == 3
  expect tab.count(css("dialog li:nth-child(2) .crossing")) == 2
  expect tab.count(css("dialog li:nth-child(3) .aim.closes")) == 1
  expect tab.count(css("dialog li:nth-child(4) .aim.snaps")) == 1
  tab.click("Got it")
  expect tab.count(css("dialog")) == 0
}

test "each paragraph is under its own heading" with test_tabs {
  tab = open_tab("/")
  tab.click("How to play")
  [threads, nudging, undoing] =
    tab.texts(css("dialog ol ~ h3 + p")) else panic("three are expected")
  expect threads.starts_with("After a close or a snap")
  expect nudging.contains("The nudge is spent only when you take one of them.")
  expect undoing.contains("takes back the latest pick")
  expect undoing.contains("never to an earlier roll")
  expect tab.has_text(css("dialog .keys"), "undoes a pick")
}
