import test_tabs { BrowserTab, becomes_true, css, role, wait }
import ./helpers/colors { shows_coaster }
import ./helpers/editor { listed, set_out }
import ./helpers/flying { fly_to_the_end, hold }
import ./helpers/readings { chosen_route, reading }
import ./helpers/tabs { open_keeping, open_menu, record_for, records_key, route_key }
import ./rules/codes { breakfast_code, unlawful_codes }
import ./rules/world { World }

with test_tabs

const with_record: List<Text> = ["My route", "Par is 41 seconds.", "Best 0:26.6"]

fn offers_link(tab: BrowserTab) -> Bool {
  expect tab.is_visible("Copy link") == (tab.count(css("input[readonly]")) == 1)
  tab.is_visible("Copy link")
}

fn expect_link_to_breakfast(tab: BrowserTab) {
  link = tab.value("Link")
  expect link.starts_with("http") and link.ends_with("/#{breakfast_code}")
  tab.set_clipboard("")
  tab.click("Copy link")
  expect becomes_true(1s, () => tab.is_visible("Copied.")) and tab.copied() == link
}

// Presses the keys that the autopilot does on Breakfast. A small window is quicker to paint.
fn fly_like_breakfast(tab: BrowserTab) {
  tab.click("Fly!")
  wait(100ms)
  tab.resize(320, 240)
  _ = fly_to_the_end(tab, World.new(:breakfast))
  tab.resize(1280, 800)
  tab.set_frame_rate(10)

  // Like the results' other buttons, Copy link takes no tap in the first second.
  tab.set_clipboard("")
  wait(850ms)
  box = tab.bounding_box("Copy link")
  tab.finger_down(css("main"), box.x + box.width / 2.0, box.y + box.height / 2.0)
  tab.finger_up()
  expect tab.copied() == ""
  wait(650ms)
}

test "finishing My route earns its lemons, a picture, a record of its own and a link" {
  set_time_limit(10m)
  tab = open_menu()
  tab.store(:local, records_key, `{"routes":{"breakfast":{"ticks":9000,"lemons":1}}}`)
  tab.click("Edit")
  _ = set_out(tab, :cream_soda, 740.0, 800.0)
  _ = set_out(tab, :cherryade, 185.0, 680.0)
  _ = set_out(tab, :ginger_beer, 835.0, 240.0)
  tab.click("Done")
  expect chosen_route(tab) == ["My route", "Par is 41 seconds."] and not offers_link(tab)

  fly_like_breakfast(tab)
  expect tab.texts(css("h1")) == ["My route is served!"]
    and tab.texts(css(".time > *")) == ["0:26.6"]
  expect tab.texts(css("li:has(.earned)")) == ["Every coaster", "No spills", "Under 41 seconds"]
  expect tab.texts(css("button")) == ["Copy link", "Again", "Save picture", "Menu"]
  expect_link_to_breakfast(tab)
  tab.click("Save picture")
  expect becomes_true(5s, () => tab.downloads().size == 1)
  expect tab.downloads()[0].name == "lemonade-lander-my-route.png"

  tab.click("Menu")
  expect chosen_route(tab) == with_record
    and tab.texts(css(".best")) == ["Best 1:15.0", "Best 0:26.6"]
  expect tab.is_visible(role(:img, "1 of 3 lemons")) and tab.is_visible(role(:img, "3 of 3 lemons"))
  expect_link_to_breakfast(tab)
  tab.click("Breakfast")
  expect not offers_link(tab)
}

fn after_editing(tab: BrowserTab, steps: fn()) {
  tab.click("Edit")
  steps()
  tab.click("Done")
}

test "a record and its link go when the layout changes, and come back with it" {
  set_time_limit(120s)
  tab = open_keeping(breakfast_code)
  tab.store(:local, records_key, record_for(breakfast_code))
  tab.click("My route")
  expect chosen_route(tab) == with_record and offers_link(tab)
  link = tab.value("Link")

  after_editing(tab, () => tab.click("Breeze"))
  expect tab.count(css(".best")) == 0 and not offers_link(tab)
  after_editing(tab, () => {
    tab.click("Breeze")
    tab.click("Remove Cream soda")
  })

  expect tab.count(css(".best")) == 0 and not offers_link(tab)
  after_editing(tab, () => { _ = set_out(tab, :cream_soda, 745.0, 800.0) })
  expect tab.count(css(".best")) == 0 and not offers_link(tab)
  after_editing(tab, () => { _ = set_out(tab, :cream_soda, 740.0, 800.0) })
  expect chosen_route(tab) == with_record and tab.value("Link") == link
}

const three_coasters = "lemonade.430.1000-cherryade.145.680-cream_soda.630.1000-still"
const refusal = "That link isn't a route."

// The link that a browser which has finished Breakfast's coasters copies, without its host.
fn copied_address() -> Text {
  tab = open_keeping(breakfast_code, browser: "sender")
  tab.store(:local, records_key, record_for(breakfast_code))
  tab.click("My route")
  tab.click("Copy link")
  link = tab.copied() else panic("nothing was copied")
  tab.close()
  "/" + link.split('/').list()[3..].join("/")
}

test "a friend who opens the link can fly it for a record of their own, and keeps their route" {
  set_time_limit(10m)
  tab = open_keeping(three_coasters, address: copied_address(), browser: "friend")
  expect tab.texts(css(".route b"))
    == ["Breakfast", "Teatime", "Midnight snack", "My route", "Shared route"]
  expect chosen_route(tab) == ["Shared route", "Par is 41 seconds."] and not offers_link(tab)
  expect tab.is_disabled("Edit") and not tab.is_visible(refusal)
  expect shows_coaster(tab, :lemonade, 430, 1000) and shows_coaster(tab, :cherryade, 185, 680)
  expect shows_coaster(tab, :cream_soda, 740, 800) and shows_coaster(tab, :ginger_beer, 835, 240)

  fly_like_breakfast(tab)
  expect tab.texts(css("h1, .time > *")) == ["Shared route is served!", "0:26.6"]
  expect tab.texts(css("button")) == ["Copy link", "Again", "Save picture", "Menu"]
  tab.click("Menu")
  for _ in 0..2 {
    expect chosen_route(tab) == ["Shared route", "Par is 41 seconds.", "Best 0:26.6"]
    expect_link_to_breakfast(tab)
    tab.click("My route")
    expect tab.count(css(".best")) == 1 and chosen_route(tab).size == 2 and not offers_link(tab)
    tab.click("Edit")
    expect listed(tab) == ["Lemonade (430, 1000)", "Cherryade (145, 680)", "Cream soda (630, 1000)"]
    tab.reload()
  }
}

test "a link whose coasters are out of order has the record and the link of the same layout" {
  set_time_limit(120s)
  in_order = "lemonade.430.1000-cream_soda.740.800-breeze"
  tab = open_menu()
  tab.visit("/#cream_soda.740.800-lemonade.430.1000-breeze")
  expect chosen_route(tab) == ["Shared route", "Par is 12 seconds."]
  tab.store(:local, records_key, record_for(in_order))
  expect chosen_route(tab) == ["Shared route", "Par is 12 seconds.", "Best 0:26.6"]
  expect tab.value("Link").ends_with("/#{in_order}")
}

test "a link that's cut short, or isn't a route that could be flown, is refused and changes nothing" {
  set_time_limit(5m)
  tab = open_keeping(three_coasters)
  tab.store(:local, records_key, record_for(three_coasters))
  tab.resize(640, 480)
  cut_short = List.filled_by(breakfast_code.size - 1, i => breakfast_code.first_bytes(i + 1) + "")
  for code in cut_short + unlawful_codes + ["lemonade.430.1000-still", "%", "%ff%00", "kitchen"] {
    tab.click("Teatime")
    tab.visit("/#{code}")
    expect tab.is_visible(refusal)
      and tab.count(css(".route")) == 4
      and chosen_route(tab)[0] == "Breakfast"
  }

  tab.reload()
  expect tab.is_visible(refusal) and chosen_route(tab)[0] == "Breakfast"
  expect tab.stored(:local, route_key) == "\"{three_coasters}\""
  expect tab.stored(:local, records_key) == record_for(three_coasters)

  // It's old news once there's been a flight.
  tab.click("Fly!")
  tab.click("Pause")
  tab.click("Menu")
  expect not tab.is_visible(refusal)
}

test "a link that's opened in the middle of a game shows its menu, and Back takes it away" {
  set_time_limit(120s)
  tab = open_menu()
  tab.click("Fly!")
  hold(tab, "left", 100ms)
  if each(true, false) { tab.click("Pause") }
  tab.visit("/#{three_coasters}")
  expect chosen_route(tab)[0] == "Shared route"
  tab.click("Fly!")
  expect [reading(tab, "Coasters"), reading(tab, "Time")] == ["0 of 2", "0:00.0"]
  tab.back()
  expect chosen_route(tab)[0] == "Breakfast" and tab.count(css(".route")) == 4
}

test "the longest link fits a phone's menu, and isn't offered for another layout" {
  set_time_limit(120s)
  six = "lemonade.1500.1290-cherryade.1700.1290-ginger_beer.1900.1290-cream_soda.1140.1000"
    + "-limeade.1800.1040-blue_raspberry.2200.620-breeze"
  tab = open_keeping(breakfast_code, address: "/#{six}")
  tab.store(:local, records_key, record_for(six))
  tab.resize(320, 568)
  tab.click("Copy link")
  expect tab.copied()?.ends_with("/#{six}") == true
  expect not tab.overflows_horizontally(css("html, .panel"))
  tab.click("My route")
  expect not offers_link(tab)
}

test "however short the screen, the menu shows Shared route and Copy link without scrolling" {
  set_time_limit(120s)
  (width, height) = each((1280, 800), (1366, 660), (360, 720), (667, 375))
  tab = open_keeping(three_coasters, address: "/#{breakfast_code}")
  tab.store(:local, records_key, record_for(breakfast_code))
  tab.resize(width, height)
  tab.reload()
  wait(200ms)
  var bottom = tab.bounding_box(css(".panel")).y
  for target in ["Shared route", "Copy link", "Fly!"] {
    box = tab.bounding_box(target)
    expect box.y >= bottom
    bottom = box.y + box.height
  }

  expect bottom <= F64(height)
}
