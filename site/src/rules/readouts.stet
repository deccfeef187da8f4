// Figures as the player reads them.
import ./ticks { ticks_per_second }
import ./world { World }

// A time such as 1:07.5. It's rounded down, as a stopwatch's is.
pub fn clock(ticks: Int) -> Text {
  tenths = ticks * 10 / ticks_per_second
  "{tenths / 600}:{(tenths / 10 % 60).zero_pad(2)}.{tenths % 10}"
}

pub fn bars(millibars: Int) -> Text { "{millibars / 1000}.{millibars / 100 % 10} bar" }

// These two round up, so that only an empty bottle reads as nothing.
pub fn milliliters(liquid: Int) -> Text { "{liquid.ceil_div(1000).with_commas()} ml" }
pub fn percent(part: Int, whole: Int) -> Text { "{(part * 100).ceil_div(whole)}%" }

// What's written under the saved picture.
pub fn caption(world: World) -> Text {
  (time, mess) = (clock(world.flight.ticks), milliliters(world.spray.stuck))
  "The Lemonade Lander  ·  {world.flight.route.title()} in {time}  ·  {mess} on the kitchen"
}

expect [clock(0), clock(7199), clock(8100)] == ["0:00.0", "0:59.9", "1:07.5"]
expect [bars(300), bars(4099)] == ["0.3 bar", "4.0 bar"]
expect [milliliters(0), milliliters(1), milliliters(1_200_000)] == ["0 ml", "1 ml", "1,200 ml"]
expect [percent(0, 750), percent(1, 750), percent(750, 750)] == ["0%", "1%", "100%"]
