import ./geometry { point }
import ./spots { stretches }

// A layout whose coasters are just where they're asked for, placed in this order.
pub fn layout_of(places: [(Drink, Int, Int)]) -> Layout {
  var layout = Layout()
  for (drink, x, y) in places {
    expect layout.place(drink, point(F64(x), F64(y))) and layout.spot_of(drink) == Spot { x, y }
  }

  layout
}

pub fn places_of(layout: Layout) -> List<(Drink, Int, Int)> {
  layout.placings.map(placing => (placing.drink, placing.spot.x, placing.spot.y))
}

pub fn like_breakfast() -> Layout {
  layout_of([(:cream_soda, 740, 800), (:cherryade, 185, 680), (:ginger_beer, 835, 240)])
}

// Where the coaster went.
fn placed(edit layout: Layout, drink: Drink, x: F64, y: F64) -> (Int, Int)? {
  before = layout
  if not layout.place(drink, point(x, y)) {
    expect layout == before
    return none
  }

  layout.spot_of(drink).map(spot => (spot.x, spot.y))
}

test "at first the lemonade is alone on the counter, in still air" {
  expect Layout().coasters
    == [Coaster { ground: point(430.0, 1000.0), drink: :lemonade, place: "the counter" }]
  expect Layout().air.drafts.is_empty()
}

test "a coaster goes to the nearest allowed place, if that's within 200 units" {
  var layout = Layout()
  expect placed(edit layout, :cherryade, 50.0, 640.0) == (145, 680)
  expect placed(edit layout, :cream_soda, 500.0, 990.0) == (630, 1000)
  expect placed(edit layout, :limeade, 1275.0, 480.0) is none
  expect placed(edit layout, :lemonade, 410.0, 1000.0) == (410, 1000)
  expect placed(edit layout, :lemonade, 470.0, 1000.0) == (430, 1000)
  layout.remove(:lemonade)
  expect places_of(layout)
    == [(:lemonade, 430, 1000), (:cherryade, 145, 680), (:cream_soda, 630, 1000)]

  expect placed(edit layout, :ginger_beer, 1840.0, 1165.0) == (1840, 1040)
  expect placed(edit layout, :ginger_beer, 1840.0, 1166.0) == (1840, 1290)
  expect placed(edit layout, :limeade, 900.0, 1201.0) is none
  expect placed(edit layout, :limeade, 900.0, 1200.0) == (900, 1000)
  expect placed(edit layout, :blue_raspberry, 1737.5, 400.0) == (1735, 400)
  expect layout.coasters.size == 6
}

test "of two places that are as near, the leftmost comes before the highest" {
  // The aim is midway between the floor's (1720, 1290) and the table's (1725, 1040).
  var layout = layout_of([(:cherryade, 1920, 1290)])
  expect placed(edit layout, :limeade, 1722.5, 1165.0) == (1720, 1290)
}

test "an aim that's far off, or not a number, finds no room" {
  var layout = Layout()
  expect placed(edit layout, :limeade, each(-1e300, 1e300, F64.nan()), 1000.0) is none
}

type Across = Int where -50 <= it <= 2450
type Down = Int where -50 <= it <= 1400
pub type Edit = place(Drink, Across, Down) | remove(Drink) | switch(Draft, Bool)

fn apply(edit layout: Layout, change: Edit) {
  match change {
    :place(drink, x, y) => _ = layout.place(drink, point(F64(x), F64(y)))
    :remove(drink) => layout.remove(drink)
    :switch(draft, is_on) => layout.switch(draft, is_on)
  }
}

pub fn edited(edits: [Edit]) -> Layout {
  var layout = Layout()
  for change in edits { apply(edit layout, change) }
  layout
}

// The same, with a second coaster if the edits leave none.
pub fn flyable(edits: [Edit]) -> Layout {
  var layout = edited(edits)
  if layout.coasters.size == 1 { expect layout.place(:limeade, point(900.0, 1000.0)) }
  layout
}

// This goes by the rule in README.md, and the stretches that were measured by hand.
fn model_place(edit model: Map<Drink, (Int, Int)>, drink: Drink, aim_x: Int, aim_y: Int) {
  var choices = List<(Int, Int, Int)>()
  for (_, y, first, last) in stretches {
    for x in first..=last by 5 {
      if model.any((other, at) => other != drink and at.1 == y and (at.0 - x).abs() < 200) {
        continue
      }

      choices.push(((x - aim_x).pow(2) + (y - aim_y).pow(2), x, y))
    }
  }

  (squared, x, y) = choices.sorted()[0]
  if squared <= 200 * 200 { model[drink] = (x, y) }
}

test "any edits give the layout that a plain model does" (edits: List<Edit>) {
  var layout = Layout(), model = Map<Drink, (Int, Int)>(), drafts = Map<Draft, Bool>()
  model[:lemonade] = (430, 1000)
  for change in edits {
    apply(edit layout, change)
    match change {
      :place(drink, x, y) => model_place(edit model, drink, x, y)
      :remove(drink) => if drink != :lemonade { _ = model.swap_remove(drink) }
      :switch(draft, is_on) => drafts[draft] = is_on
    }

    expect places_of(layout)
      == Drink.all.filter_map(drink => model.get(drink).map(at => (drink, at.0, at.1)))
    expect layout.coasters.map(coaster => (coaster.drink, coaster.ground))
      == places_of(layout).map(((drink, x, y)) => (drink, point(F64(x), F64(y))))
    expect Draft.all.all(draft => layout.air.has(draft) == (drafts.get(draft) else false))
  }
}
