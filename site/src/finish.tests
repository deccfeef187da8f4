import test_tabs { BrowserTab, becomes_true, css, open_blank_tab, role, wait }
import ./helpers/colors { kitchen_color, saved_color }
import ./helpers/flying { fly_to_the_end }
import ./helpers/png_reader { Picture }
import ./helpers/readings { reading }
import ./helpers/tabs { open_game, records_key }
import ./rules/world { World }

with test_tabs

const old_records =
  `{"routes":{"breakfast":{"ticks":9000,"lemons":1},"midnight":{"ticks":8100,"lemons":2}}}`

// These are plain patches of the fridge, a cupboard, the chimney and the oven, and a coaster.
fn expect_the_kitchen_in(picture: Picture, tab: BrowserTab) {
  for (x, y) in [
    (2250.0, 1150.0), (100.0, 1150.0), (1290.0, 100.0), (1330.0, 1190.0), (740.0, 798.0),
  ] {
    expect saved_color(picture, x, y) == kitchen_color(tab, x, y)
  }
}

test "a whole breakfast ends in a painted kitchen, a score, a picture and a record" {
  set_time_limit(10m)
  tab = open_game()
  tab.store(:local, records_key, old_records)

  // A small window is quicker to paint, and there are hundreds of keys to press.
  tab.resize(320, 240)
  world = fly_to_the_end(tab, World.new(:breakfast))
  tab.resize(1280, 800)
  tab.press("space")
  wait(5s)

  tenths = world.flight.ticks / 12
  time = "0:{tenths / 10}.{tenths % 10}"
  mess = (world.stains.sum(stain => stain.liquid) + 999) / 1000
  expect tab.texts(css("hgroup > *"))
    == ["Breakfast is served!", "You left {mess} ml of soda on the kitchen."]
  expect tab.texts(css(".time > *")) == [time, "New best"]
  expect tab.texts(css("li")) == ["Every coaster", "No spills", "Under 40 seconds"]
  expect tab.count(css(".lemon.earned")) == 3 and tab.is_visible("Next: Teatime")

  // The last hop was flown on cherryade, so its biggest stain is red. The fridge wall is clean.
  stains = world.stains.filter(stain => stain.drink == :cherryade and not stain.is_puddle)
  biggest = stains.max_by(stain => stain.radius) else panic("the last hop left stains")
  (red, green, _) = kitchen_color(tab, biggest.position.x, biggest.position.y)
  expect red > 200 and green < 110
  expect kitchen_color(tab, 2000.0, 500.0).1 > 190

  tab.click("Save picture")
  expect becomes_true(5s, () => tab.downloads().size == 1)
  file = tab.downloads()[0]
  expect file.name == "lemonade-lander-breakfast.png"
  picture = Picture.read(file.body)
  expect (picture.width, picture.height) == (2480, 1520)
  (saved_red, saved_green, _) = saved_color(picture, biggest.position.x, biggest.position.y)
  expect saved_red > 200 and saved_green < 110
  expect_the_kitchen_in(picture, tab)

  tab.click("Again")
  wait(200ms)
  expect reading(tab, "Coasters") == "0 of 3"
  expect kitchen_color(tab, biggest.position.x, biggest.position.y).1 > 150

  tab.reload()
  expect tab.texts(css(".best")) == ["Best {time}", "Best 1:07.5"]
  expect tab.is_visible(role(:img, "3 of 3 lemons")) and tab.is_visible(role(:img, "2 of 3 lemons"))
}

test "records that can't be read are ignored" {
  tab = open_blank_tab()
  tab.store(:local, records_key, `{"routes":{"breakfast":{"ticks":-5,"lemons":9}}}`)
  tab.visit("/")
  expect tab.is_visible("Fly!") and tab.count(css(".best")) == 0
}
