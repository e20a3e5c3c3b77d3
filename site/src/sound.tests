import test_tabs { open_tab }
import ./helpers/page_steps { open_game, take_dice }

type SilentSpeaker {}

SilentSpeaker is Speaker {
  fn wake(self) {}
  fn play(self, _notes: [Note]) {}
}

test "Mute silences your moves and the rival's" with test_tabs, Speaker = SilentSpeaker {} {
  tab = open_game(0, rolls: [[1; 6]], rival: :bobbin)
  tab.click("Unmute")
  take_dice(tab, [0])
  expect Speaker.wake.calls.size == 1 and Speaker.play.calls.size == 2

  tab.click("Mute")
  take_dice(tab, [2])
  expect Speaker.play.calls.size == 2

  tab.click("Unmute")
  take_dice(tab, [4])
  expect Speaker.play.calls.size == 4 and tab.is_visible("Roll 2 of 10")
}

test "muting outlasts a reload" with test_tabs {
  tab = open_tab("/")
  tab.click("Mute")
  tab.reload()
  tab.click("Unmute")
  expect tab.is_visible("Mute")
}
