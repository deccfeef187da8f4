import ./layout { like_breakfast }
import ./pilot { Pilot }

test "the picture's caption names the route, and gives its time" {
  var breakfast = World.new(:breakfast), mine = World.new(:mine(like_breakfast())), pilot = Pilot()
  while breakfast.flight.stage != :finished {
    controls = pilot.steer(breakfast.flight)
    _ = breakfast.advance(controls)
    _ = mine.advance(controls)
  }

  mess = "{milliliters(breakfast.spray.stuck)} on the kitchen"
  expect caption(breakfast) == "The Lemonade Lander  ·  Breakfast in 0:26.6  ·  {mess}"
  expect caption(mine) == "The Lemonade Lander  ·  My route in 0:26.6  ·  {mess}"
}
