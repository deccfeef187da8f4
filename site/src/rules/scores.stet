// The lemons that a finished flight earns, and the best that has been done on each route.
import json { Json }
import ./codes
import ./flight { Flight }
import ./routes { Route }
import ./ticks { ticks_per_second }

pub type Lemons = Int where 1 <= it <= 3

// Other files can't make one up, so the records only hear of flights that were flown.
pub type Score { pub readonly route: Route, pub readonly ticks: Int, pub readonly spills: Int }

// Only a flight that has been to every coaster has a score.
pub fn Score.of(flight: Flight) -> Score? {
  claim (result is not none) == (flight.visited.size == flight.route.coasters().size)
  claim if result is some(score) {
    score.route == flight.route and score.ticks == flight.ticks and score.spills == flight.spills
  }

  if flight.stage != :finished { return none }
  Score { route: flight.route, ticks: flight.ticks, spills: flight.spills }
}

pub fn Score.is_clean(self) -> Bool { @spills == 0 }
pub fn Score.is_under_par(self) -> Bool { @ticks < @route.par_seconds() * ticks_per_second }

// The results show each of those as a lemon of its own, so it's not enough that they add up.
pub proof fn lemons_are_earned(score: Score) {
  claim score.is_clean() == (score.spills == 0)
  claim score.is_under_par() == (score.ticks < score.route.par_seconds() * 120)
}

// There's one for finishing, one for no spills and one for beating par.
pub fn Score.lemons(self) -> Lemons {
  spec is_fast = @ticks < @route.par_seconds() * 120
  claim (result == 3) == (@spills == 0 and is_fast)
  claim (result == 1) == (@spills != 0 and not is_fast)

  1 + (if @is_clean() { 1 } else { 0 }) + (if @is_under_par() { 1 } else { 0 })
}

// The best time and the most lemons needn't be from the same flight.
pub data Best { ticks: Size, lemons: Lemons }
pub Best is Json

// The keys are those of `key_of`.
pub data Records { routes: Map<Text, Best> = Map() }
pub Records is Json

// A record belongs to the exact layout, whether that's the player's own or a shared one.
fn key_of(route: Route) -> Text {
  if route.layout() is some(layout) { codes.write(layout) } else { route.short_name() }
}

pub fn Records.best_for(self, route: Route) -> Best? { @routes.get(key_of(route)) }

// What a link to the route holds. There's one only for a layout that has been finished.
pub fn Records.code_to_share(self, route: Route) -> Text? {
  claim (result is not none) == (route.layout() is not none and @best_for(route) is not none)
  claim if result is some(code) {
    route.layout() is some(layout) and code == codes.write(layout)
  }

  layout = try route.layout()
  if @best_for(route) is none { none } else { codes.write(layout) }
}

// Returns whether the score beat an earlier time.
pub fn Records.add(edit self, score: Score) -> Bool {
  // A record never gets worse, and is at least as good as the flight that was just made.
  claim every name, before in old @routes {
    @routes.get(name) is some(now) and now.ticks <= before.ticks and now.lemons >= before.lemons
  }

  claim @best_for(score.route) is some(now)
    and now.ticks <= score.ticks
    and now.lemons >= score.lemons()

  // Nor is it ever better than what was really flown, and the other routes' are left alone.
  spec earlier = old @routes.get(key_of(score.route))
  claim @routes.get(key_of(score.route)) is some(now)
    and (now.ticks == score.ticks or now.ticks == earlier?.ticks)
    and (now.lemons == score.lemons() or now.lemons == earlier?.lemons)
  claim every name: Text {
    name == key_of(score.route) or @routes.get(name) == old @routes.get(name)
  }

  claim result == (earlier is some(best) and score.ticks < best.ticks)

  flown = Best { ticks: score.ticks, lemons: score.lemons() }
  before = @best_for(score.route) else flown
  @routes[key_of(score.route)] = Best {
    ticks: min(before.ticks, flown.ticks),
    lemons: max(before.lemons, flown.lemons),
  }

  flown.ticks < before.ticks
}

spec fn are_alike(one: Route, other: Route) -> Bool {
  if one.layout() is some(layout) { identical(other.layout(), some(layout)) } else { one == other }
}

proof fn keys_stay_apart(one: Route, other: Route) {
  claim (key_of(one) == key_of(other)) == are_alike(one, other)

  if one.layout() is some(layout) and other.layout() is some(other_layout) {
    codes.only_one_layout(layout, other_layout)
  }
}

fn with_score(records: Records, score: Score) -> Records {
  var next = records
  _ = next.add(score)
  next
}

// A score shows for the route that earned it, or another with exactly its layout, and for no other.
pub proof fn records_stay_apart(before: Records, score: Score, other: Route) {
  claim if with_score(before, score) returns after {
    if after.best_for(other) returns shown {
      shown
        == if are_alike(score.route, other) {
          after.best_for(score.route)
        } else {
          before.best_for(other)
        }
    }
  }

  keys_stay_apart(score.route, other)
}
