// A key that's held down repeats, and a player can't tell how often it will.
import test_tabs { css, wait }
import ./commands
import ./helpers/flying { hold }
import ./helpers/readings { Status, status }
import ./helpers/tabs { open_game, sound_key }

with test_tabs

// Every command's key, and the two that press a button.
const keys: List<Text> = commands.in_flight.map(command => "{command.keys}") + ["space", "enter"]

type Occasion = in_flight | in_a_pause | just_before_a_pause

fn statuses_after(key: Str, occasion: Occasion, is_repeating: Bool) -> List<Status> {
  tab = open_game()
  tab.resize(320, 480)
  tab.set_frame_rate(10)
  hold(tab, "left", 100ms)
  if occasion == :in_a_pause { tab.click("Pause") }
  tab.key_down(key)
  if occasion == :just_before_a_pause and tab.count(css("dialog")) == 0 { tab.click("Pause") }

  // This is long enough for a new bottle to come.
  var seen = List<Status>()
  for _ in 0..3 {
    wait(500ms)
    if is_repeating { tab.key_repeat(key) }
    seen.push(status(tab))
  }

  tab.key_up(key)
  seen.push(status(tab))
  tab.store(:local, sound_key, none)
  tab.close()
  seen
}

test "a key that repeats does just what it would have done without repeating" {
  set_time_limit(5m)
  (key, occasion) = (each(keys), each(Occasion.all))
  expect statuses_after(key, occasion, true) == statuses_after(key, occasion, false)
}
