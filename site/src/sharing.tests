import test_tabs { BrowserTab, becomes_true, css, role, wait }
import ./playing { chosen, fly_to_the_end, open_keeping, open_menu, record_for, set_out }
import ./rules/codes { breakfast_code }
import ./rules/world { World }

with test_tabs

const with_record: List<Text> = ["My route", "Par is 41 seconds.", "Best 0:26.6"]

fn offers_link(tab: BrowserTab) -> Bool {
  expect tab.is_visible("Copy link") == (tab.count(css("input[readonly]")) == 1)
  tab.is_visible("Copy link")
}

fn expect_link_to_breakfast(tab: BrowserTab) {
  link = tab.value("Link")
  expect link.starts_with("http") and link.ends_with("/#{breakfast_code}")
  tab.set_clipboard("")
  tab.click("Copy link")
  expect becomes_true(1s, () => tab.is_visible("Copied.")) and tab.copied() == link
}

// Presses the keys that the autopilot does on Breakfast. A small window is quicker to paint.
fn fly_like_breakfast(tab: BrowserTab) {
  tab.click("Fly!")
  wait(100ms)
  tab.resize(320, 240)
  _ = fly_to_the_end(tab, World.new(:breakfast))
  tab.resize(1280, 800)
  tab.set_frame_rate(10)
  wait(1500ms)
}

test "finishing My route earns its lemons, a picture, a record of its own and a link" {
  set_time_limit(10m)
  tab = open_menu()
  tab.store(:local, "lemonade-lander", `{"routes":{"breakfast":{"ticks":9000,"lemons":1}}}`)
  tab.click("Edit")
  _ = set_out(tab, :cream_soda, 740.0, 800.0)
  _ = set_out(tab, :cherryade, 185.0, 680.0)
  _ = set_out(tab, :ginger_beer, 835.0, 240.0)
  tab.click("Done")
  expect chosen(tab) == ["My route", "Par is 41 seconds."] and not offers_link(tab)

  fly_like_breakfast(tab)
  expect tab.texts(css("h1")) == ["My route is served!"]
    and tab.texts(css(".time > *")) == ["0:26.6"]
  expect tab.texts(css("li:has(.earned)")) == ["Every coaster", "No spills", "Under 41 seconds"]
  expect tab.texts(css("button")) == ["Copy link", "Again", "Save picture", "Menu"]
  expect_link_to_breakfast(tab)
  tab.click("Save picture")
  expect becomes_true(5s, () => tab.downloads().size == 1)
  expect tab.downloads()[0].name == "lemonade-lander-my-route.png"

  tab.click("Menu")
  expect chosen(tab) == with_record and tab.texts(css(".best")) == ["Best 1:15.0", "Best 0:26.6"]
  expect tab.is_visible(role(:img, "1 of 3 lemons")) and tab.is_visible(role(:img, "3 of 3 lemons"))
  expect_link_to_breakfast(tab)
  tab.click("Breakfast")
  expect not offers_link(tab)
}

fn after_editing(tab: BrowserTab, steps: fn()) {
  tab.click("Edit")
  steps()
  tab.click("Done")
}

test "a record and its link go when the layout changes, and come back with it" {
  set_time_limit(120s)
  tab = open_keeping(breakfast_code)
  tab.store(:local, "lemonade-lander", record_for(breakfast_code))
  tab.click("My route")
  expect chosen(tab) == with_record and offers_link(tab)
  link = tab.value("Link")

  after_editing(tab, () => tab.click("Breeze"))
  expect tab.count(css(".best")) == 0 and not offers_link(tab)
  after_editing(tab, () => {
    tab.click("Breeze")
    tab.click("Remove Cream soda")
  })

  expect tab.count(css(".best")) == 0 and not offers_link(tab)
  after_editing(tab, () => { _ = set_out(tab, :cream_soda, 745.0, 800.0) })
  expect tab.count(css(".best")) == 0 and not offers_link(tab)
  after_editing(tab, () => { _ = set_out(tab, :cream_soda, 740.0, 800.0) })
  expect chosen(tab) == with_record and tab.value("Link") == link
}
