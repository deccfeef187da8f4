// The lemons that a finished flight earns, and the best that has been done on each route.
import json { Json }
import ./routes { Route }
import ./ticks { ticks_per_second }

pub type Lemons = Int where 1 <= it <= 3

pub data Score { route: Route, ticks: Int, spills: Int }

pub fn Score.is_clean(self) -> Bool { @spills == 0 }
pub fn Score.is_under_par(self) -> Bool { @ticks < @route.par_seconds * ticks_per_second }

// There's one for finishing, one for no spills and one for beating par.
pub fn Score.lemons(self) -> Lemons {
  1 + (if @is_clean() { 1 } else { 0 }) + (if @is_under_par() { 1 } else { 0 })
}

// The best time and the most lemons needn't be from the same flight.
pub data Best { ticks: Size, lemons: Lemons }
pub Best is Json

// The keys are the routes' names.
pub data Records { routes: Map<Text, Best> = Map() }
pub Records is Json

pub fn Records.best_for(self, route: Route) -> Best? { @routes.get(route.name) }

// Returns whether the score beat an earlier time.
pub fn Records.add(edit self, score: Score) -> Bool {
  // A record never gets worse, and is at least as good as the flight that was just made.
  claim every name, before in old @routes {
    @routes.get(name) is some(now) and now.ticks <= before.ticks and now.lemons >= before.lemons
  }

  claim @best_for(score.route) is some(now)
    and now.ticks <= score.ticks
    and now.lemons >= score.lemons()

  flown = Best { ticks: score.ticks, lemons: score.lemons() }
  before = @best_for(score.route) else flown
  @routes[score.route.name] = Best {
    ticks: min(before.ticks, flown.ticks),
    lemons: max(before.lemons, flown.lemons),
  }

  flown.ticks < before.ticks
}
