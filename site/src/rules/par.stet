// The time to beat on a route that a player has laid out.
import ./geometry { Point }
import ./layout { Layout }

const seconds_per_landing = 5
const units_per_second = 60.0

pub fn seconds_for(layout: Layout) -> Int {
  stops = layout.coasters.map(coaster => coaster.ground)
  trip = shortest_trip(stops[0], stops[1..])
  seconds_per_landing * (stops.size - 1) + (trip / units_per_second).ceil().to_int_clamped()
}

// There are five stops at most, so this tries every order. A trip that's a whole number of units
// has whole legs, which add up exactly, so rounding never puts it over into the next second.
fn shortest_trip(from: Point, stops: [Point]) -> F64 {
  var trips = List<F64>()
  for i, next in stops {
    trips.push(
      (next - from).dot(next - from).sqrt() + shortest_trip(next, stops[..i] + stops[i + 1..])
    )
  }

  trips.min() else 0.0
}
