import test_tabs { BrowserTab, css, wait }
import ./playing { choices, hold, open_game }

with test_tabs

type Occasion = before_the_start | in_flight | after_a_spill
type Focus = where_it_began | on_another_button | on_the_text | past_the_last_button

fn paused(occasion: Occasion) -> BrowserTab {
  tab = open_game()
  tab.resize(640, 720)
  if occasion != :before_the_start { hold(tab, "left", 100ms) }
  if occasion == :after_a_spill { tab.press("r") }
  tab.click("Pause")
  tab
}

fn move_focus(tab: BrowserTab, focus: Focus) {
  match focus {
    :where_it_began => {}
    :on_another_button => tab.focus("Menu")
    :on_the_text => tab.click(css("dialog h2"))
    :past_the_last_button => {
      tab.focus("Menu")
      tab.press("tab")
    }
  }
}

test "every key that the pause dialog lists works there, wherever the focus is" {
  set_time_limit(5m)
  (command, occasion) = (each(in_flight), each(Occasion.all))
  focus = if occasion == :in_flight { each(Focus.all) } else { Focus.where_it_began }
  tab = paused(occasion)
  expect tab.has_text(css("dialog"), command.label)
  can_give_up = tab.is_enabled("New bottle")
  expect can_give_up == (occasion == :in_flight)
  (_, _, spills) = choices(tab)

  move_focus(tab, focus)
  tab.press(command.keys)
  wait(100ms)
  expect choices(tab) == match command.id {
    :pause => (0, some("true"), spills)
    :give_up => if can_give_up { (0, some("true"), "1") } else { (1, some("true"), spills) }
    :toggle_sound => (1, some("false"), spills)
  }
}

test "a key counts once in a pause and after it, however many pauses came before" {
  tab = paused(:in_flight)
  tab.press("escape")
  tab.press("m")
  expect choices(tab) == (0, some("false"), "0")
  tab.press("escape")
  tab.press("m")
  expect choices(tab) == (1, some("true"), "0")
}

test "the browser's own shortcuts aren't taken for commands in a pause" {
  tab = paused(:in_flight)
  for keys in ["ctrl+m", "alt+m", "alt+r"] {
    tab.press(keys)
    expect choices(tab) == (1, some("true"), "0")
  }
}
