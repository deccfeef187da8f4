// The picture of the kitchen, which a flight's stains are painted onto as they come.
import browser
import ./art/mural
import ./art/souvenir
import ./rules/readouts
import ./rules/routes { Route }
import ./rules/spray { Stain }
import ./rules/world { World }

var picture = mural.new_canvas()

// How many stains are on the picture, or none if it has to be drawn from the start.
var painted_stains: Int? = none

pub fn start_over() { @painted_stains = none }

// A reset of the graphics driver leaves a canvas blank.
pub fn start_over_after_resets() { @picture.on_contextrestored(_ => start_over()) }

// Returns the picture, once it has the stains that have been made since the last call.
pub fn update(route: Route, stains: [Stain]) -> HTMLCanvasElement {
  if @painted_stains is none { mural.draw_clean(@picture, route) }
  mural.add_stains(@picture, stains[(@painted_stains else 0)..])
  @painted_stains = stains.size
  @picture
}

pub action save(world: World) {
  skip if running

  name = "lemonade-lander-{world.flight.route.short_name()}.png"
  png = await souvenir.draw(@picture, world, readouts.caption(world)).blob("image/png")
    else panic("the browser couldn't make the picture")
  Files.download(File([png], name, type: "image/png"))
}
