fn shaken(drink: Drink) -> Contents {
  var contents = Contents.fresh(drink)
  for _ in 0..1000 { contents.shake(100) }
  contents
}

// Lemonade that has no fizz left, so that shaking can't raise this pressure.
pub fn flat_at(pressure: Int, liquid: Liquid) -> Contents {
  free = (pressure * (capacity - liquid)).ceil_div(1000)
  Contents { drink: :lemonade, liquid, dissolved: 0, free }
}

test "a fresh bottle has a third of a bar, and shaking brings it to its drink's top pressure" (
  drink: Drink,
) {
  expect Contents.fresh(drink).pressure() == 300
  expect shaken(drink).pressure() == drink.top_pressure
  expect shaken(drink).is_full()
}

test "one hard shake frees 3,000 units from lemonade, and 7,000 from cherryade" {
  var lemonade = Contents.fresh(:lemonade), cherryade = Contents.fresh(:cherryade)
  lemonade.shake(100)
  cherryade.shake(100)
  expect (lemonade.free, lemonade.dissolved) == (33_000, 1_567_000)
  expect (cherryade.free, cherryade.dissolved) == (37_000, 1_263_000)
}

test "at four bars, liquid pushes ten times as hard as gas" {
  var upright = shaken(:lemonade), tipped = shaken(:lemonade)
  squirt = upright.vent(:liquid)
  sigh = tipped.vent(:gas)
  expect squirt == Jet { liquid: 378, dissolved: 1134, speed: 63 }
  expect sigh == Jet { free: 1512, speed: 63 }
  expect (squirt.thrust(), sigh.thrust()) == (23_814, 2381)
  expect not upright.is_full() and not tipped.is_full()
}

test "spending a quarter of the drink halves the pressure" {
  var contents = shaken(:lemonade)
  while contents.liquid > 300_000 { _ = contents.vent(:liquid) }
  expect 1990 <= contents.pressure() <= 2000
}

test "a bottle that has sighed out its gas can't be shaken back to life" {
  var contents = shaken(:limeade)
  for _ in 0..5000 {
    contents.shake(100)
    _ = contents.vent(:gas)
  }

  expect contents.liquid == full_liquid and contents.dissolved == 0
  expect contents.reachable_pressure() == 0
}

test "a mint takes any fresh bottle to 1.3 bar, with gas that was dissolved" (drink: Drink) {
  var contents = Contents.fresh(drink)
  contents.add_mint()
  expect (contents.pressure(), contents.dissolved) == (1300, drink.gas - 130_000)
  expect contents.is_full()
}

test "a mint frees only the fizz that's left, if that's less than a bar" {
  (dissolved, pressure) = each((0, 500), (50_000, 750), (199_999, 1499), (200_000, 1500))
  var contents = Contents { drink: :limeade, liquid: 300_000, dissolved, free: 100_000 }
  contents.add_mint()
  expect (contents.pressure(), contents.dissolved) == (pressure, 0)
}

test "a mint stops where waggling does, though that's a millibar short of the limit" {
  var minted = shaken(:cherryade)
  _ = minted.vent(:liquid)
  var waggled = copy minted
  minted.add_mint()
  for _ in 0..10 { waggled.shake(100) }
  expect minted == waggled and minted.pressure() == 4399
}

type Handling = shake(Effort) | vent(Phase) | add_mint

test "whatever is done to the bottle, each unit is either inside or has come out" (
  drink: Drink,
  handlings: List<Handling>,
) {
  var contents = Contents.fresh(drink), lost = 0
  for handling in handlings {
    for _ in 0..200 {
      match handling {
        :shake(effort) => contents.shake(effort)
        :vent(phase) => lost += contents.vent(phase).total()
        :add_mint => contents.add_mint()
      }
    }

    expect contents.total() + lost == 400_000 + drink.gas
    expect contents.pressure() <= contents.reachable_pressure()
  }
}
