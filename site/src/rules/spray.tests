fn settle(edit spray: Spray) -> List<Stain> {
  var stains = List<Stain>()
  for _ in 0..120 { stains.append(spray.advance()) }
  stains
}

const squirt = Jet { liquid: 300, speed: 60 }

test "a squirt stains the wall behind the nozzle, in the color of its drink" {
  var spray = Spray()
  spray.emit(squirt, Body { position: point(700.0, 500.0), tilt: tau / 4.0 }, :cherryade)
  [stain] = settle(edit spray) else panic("one squirt makes one stain")
  expect (stain.drink, stain.liquid, stain.is_puddle) == (:cherryade, 300, false)
  expect 450.0 < stain.position.x < 620.0 and 470.0 < stain.position.y < 540.0
}

test "a squirt at the counter makes a puddle on top of it" {
  var spray = Spray()
  spray.emit(squirt, Body.standing_on(point(430.0, 1000.0)), :lemonade)
  [stain] = settle(edit spray) else panic("one squirt makes one stain")
  expect stain.is_puddle and stain.position.y == 1000.0
}

test "gas makes puffs, which leave no mark" {
  var spray = Spray()
  for _ in 0..30 {
    spray.emit(Jet { free: 900, speed: 60 }, Body { position: point(700.0, 500.0) }, :lemonade)
  }

  expect not spray.puffs.is_empty()
  expect settle(edit spray).is_empty() and spray.puffs.is_empty() and spray.stuck == 0
}

test "a burst shares out all of the liquid" {
  liquid = each(0, 1, 109, 123_457, 400_000)
  var spray = Spray()
  spray.burst(point(430.0, 940.0), :limeade, liquid)
  expect settle(edit spray).sum(stain => stain.liquid) == liquid and spray.stuck == liquid
}
