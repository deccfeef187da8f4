import test_tabs { BrowserTab, css, wait }
import ./helpers/flying { hold }
import ./helpers/readings { Status, status }
import ./helpers/tabs { open_game }

with test_tabs

type Occasion = before_the_start | in_flight | after_a_spill
type Focus = where_it_began | on_another_button | on_the_text | past_the_last_button

fn paused(occasion: Occasion) -> BrowserTab {
  tab = open_game()
  tab.resize(640, 720)
  if occasion != :before_the_start { hold(tab, "left", 100ms) }
  if occasion == :after_a_spill { tab.press("r") }
  tab.click("Pause")
  tab
}

fn move_focus(tab: BrowserTab, focus: Focus) {
  match focus {
    :where_it_began => {}
    :on_another_button => tab.focus("Menu")
    :on_the_text => tab.click(css("dialog h2"))
    :past_the_last_button => {
      tab.focus("Menu")
      tab.press("tab")
    }
  }
}

test "every key that the pause dialog lists works there, wherever the focus is" {
  set_time_limit(5m)
  (command, occasion) = (each(in_flight), each(Occasion.all))
  focus = if occasion == :in_flight { each(Focus.all) } else { Focus.where_it_began }
  tab = paused(occasion)
  expect tab.has_text(css("dialog"), command.label)
  can_give_up = tab.is_enabled("New bottle")
  expect can_give_up == (occasion == :in_flight)
  spills = status(tab).spills

  move_focus(tab, focus)
  tab.press(command.keys)
  wait(100ms)
  expect status(tab) == match command.id {
    :pause => Status { spills }
    :give_up => if can_give_up { Status { spills: 1 } } else { Status { is_paused: true, spills } }
    :toggle_sound => Status { is_paused: true, is_muted: true, spills }
  }
}

test "a key counts once in a pause and after it, however many pauses came before" {
  tab = paused(:in_flight)
  tab.press("escape")
  tab.press("m")
  expect status(tab) == Status { is_muted: true }
  tab.press("escape")
  tab.press("m")
  expect status(tab) == Status { is_paused: true }
}

test "the browser's own shortcuts aren't taken for commands in a pause" {
  tab = paused(:in_flight)
  for keys in ["ctrl+m", "alt+m", "alt+r"] {
    tab.press(keys)
    expect status(tab) == Status { is_paused: true }
  }
}
