// The keys in a pause, and those that are held down into one.
import test_tabs { BrowserTab, css, role, wait }
import ./helpers/flying { hold, waggle }
import ./helpers/readings { Status, reading, status }
import ./helpers/tabs { open_game, sound_key }
import ./keyboard { commands }

with test_tabs

type Occasion = before_the_start | in_flight | after_a_spill
type Focus = where_it_began | on_another_button | on_the_text | past_the_last_button

fn paused(occasion: Occasion) -> BrowserTab {
  tab = open_game()
  tab.resize(640, 720)
  if occasion != :before_the_start { hold(tab, "left", 100ms) }
  if occasion == :after_a_spill { tab.press("r") }
  tab.click("Pause")
  tab
}

fn move_focus(tab: BrowserTab, focus: Focus) {
  match focus {
    :where_it_began => {}
    :on_another_button => tab.focus("Menu")
    :on_the_text => tab.click(css("dialog h2"))
    :past_the_last_button => {
      tab.focus("Menu")
      tab.press("tab")
    }
  }
}

test "every key that the pause dialog lists works there, wherever the focus is" {
  set_time_limit(5m)
  (command, occasion) = (each(commands), each(Occasion.all))
  focus = if occasion == :in_flight { each(Focus.all) } else { Focus.where_it_began }
  tab = paused(occasion)
  expect tab.has_text(css("dialog"), command.label)
  can_give_up = tab.is_enabled("New bottle")
  expect can_give_up == (occasion == :in_flight)
  spills = status(tab).spills

  move_focus(tab, focus)
  tab.press(command.keys)
  wait(100ms)
  expect status(tab) == match command.id {
    :pause => Status { spills }
    :give_up => if can_give_up { Status { spills: 1 } } else { Status { is_paused: true, spills } }
    :toggle_sound => Status { is_paused: true, is_muted: true, spills }
  }
}

test "a key counts once in a pause and after it, however many pauses came before" {
  tab = paused(:in_flight)
  tab.press("escape")
  tab.press("m")
  expect status(tab) == Status { is_muted: true }
  tab.press("escape")
  tab.press("m")
  expect status(tab) == Status { is_paused: true }
}

test "the browser's own shortcuts aren't taken for commands in a pause" {
  tab = paused(:in_flight)
  for keys in ["ctrl+m", "alt+m", "alt+r"] {
    tab.press(keys)
    expect status(tab) == Status { is_paused: true }
  }
}

test "in a pause, M switches the sound and R takes a new bottle, once there's a flight" {
  tab = open_game()
  waggle(tab, 1)
  tab.press("escape")
  tab.press("m")
  expect tab.attribute("Sound", "aria-pressed") == "false"
  expect tab.is_visible(role(:dialog, "Paused"))

  tab.key_down("m")
  for _ in 0..3 {
    tab.key_repeat("m")
    expect tab.attribute("Sound", "aria-pressed") == "true"
  }

  tab.key_up("m")
  tab.press("r")
  expect not tab.is_visible(role(:dialog, "Paused")) and reading(tab, "Spills") == "1"

  tab.press("escape")
  tab.click("Start again")
  tab.press("escape")
  tab.press("r")
  expect tab.is_visible(role(:dialog, "Paused")) and reading(tab, "Spills") == "0"
}

test "Escape that's held down for a moment leaves the flight paused" {
  tab = open_game()
  tab.key_down("escape")
  tab.key_repeat("escape")
  tab.key_up("escape")
  expect tab.is_visible(role(:dialog, "Paused"))
}

// Every command's key, and the two that press a button.
const held_keys: List<Text> = commands.map(command => "{command.keys}") + ["space", "enter"]

// When the key goes down.
type Onset = in_flight | in_a_pause | just_before_a_pause

fn statuses_after(key: Str, onset: Onset, is_repeating: Bool) -> List<Status> {
  tab = open_game()
  tab.resize(320, 480)
  tab.set_frame_rate(10)
  hold(tab, "left", 100ms)
  if onset == :in_a_pause { tab.click("Pause") }
  tab.key_down(key)
  if onset == :just_before_a_pause and tab.count(css("dialog")) == 0 { tab.click("Pause") }

  // This is long enough for a new bottle to come.
  var seen = List<Status>()
  for _ in 0..3 {
    wait(500ms)
    if is_repeating { tab.key_repeat(key) }
    seen.push(status(tab))
  }

  tab.key_up(key)
  seen.push(status(tab))
  tab.store(:local, sound_key, none)
  tab.close()
  seen
}

// A key that's held down repeats, and a player can't tell how often it will.
test "a key that repeats does just what it would have done without repeating" {
  set_time_limit(5m)
  (key, onset) = (each(held_keys), each(Onset.all))
  expect statuses_after(key, onset, true) == statuses_after(key, onset, false)
}
