import ./drinks { Drink }
import ./layout { Edit, edited, layout_of, like_breakfast, places_of }

test "a trip of whole seconds isn't rounded up, and any more is" {
  expect seconds_for(layout_of([(:cherryade, 1030, 1000)])) == 15
  expect seconds_for(layout_of([(:cherryade, 1035, 1000)])) == 16

  // A rise of 320 over 600 across is 680 long, and 220 more along the counter make 900.
  expect seconds_for(layout_of([
    (:lemonade, 185, 680), (:limeade, 785, 1000), (:cherryade, 1005, 1000),
  ])) == 25
}

test "the trip takes the best order, whichever coaster was placed first" {
  lemonade = (Drink.lemonade, 640, 1000)
  cherryade = (Drink.cherryade, 1120, 1000)
  limeade = (Drink.limeade, 400, 1000)
  expect seconds_for(layout_of([lemonade, cherryade, limeade])) == 26
  expect seconds_for(layout_of([lemonade, limeade, cherryade])) == 26
}

test "Breakfast's coasters have a par of 41, and these six 78" {
  expect seconds_for(like_breakfast()) == 41
  six = layout_of([
    (:cherryade, 145, 680), (:cream_soda, 630, 1000), (:ginger_beer, 1840, 1290),
    (:limeade, 900, 1000), (:blue_raspberry, 1735, 400),
  ])

  stops = six.coasters.map(coaster => coaster.ground)
  expect shortest_trip(stops[0], stops[1..]).to_fixed(1) == "3159.5" and seconds_for(six) == 78
}

// This counts through every list of stops, and keeps those that have no stop twice.
test "any layout's par is the least that some order of its coasters gives" (edits: List<Edit>) {
  layout = edited(edits)
  places = places_of(layout)
  landings = places.size - 1
  var pars = List<Int>()
  for number in 0..landings.pow(landings) {
    order = [0] + List.filled_by(landings, i => 1 + number / landings.pow(i) % landings)
    if Set.of(order).size < order.size { continue }
    var trip = 0.0
    for i in 1..order.size {
      (from, to) = (places[order[i - 1]], places[order[i]])
      trip += F64((to.1 - from.1).pow(2) + (to.2 - from.2).pow(2)).sqrt()
    }

    pars.push(5 * landings + trip.ceil().to_int_clamped().ceil_div(60))
  }

  expect pars.min() == seconds_for(layout)
}
