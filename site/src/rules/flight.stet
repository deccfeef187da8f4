// One attempt at a route: its landings, its refills and its spills.
import ./body { Body, standing_height }
import ./bottle { Bottle, Controls, keeps_every_unit, obeys_the_nozzle }
import ./contents { Contents, Jet, obeys_the_mint }
import ./layout { are_spaced }
import ./routes { Coaster, Route, coaster_radius }
import ./spots { is_open, spot_at }

// A bump that's faster than this bursts the bottle.
pub const bursting_speed = 300.0

// About six degrees.
pub const upright_tilt = 0.1

// How long the bottle has to rest, with its cap shut, to land or to be given up for flat.
pub const landing_ticks = 48
const stranding_ticks = 300

// How long a spill lies there before a new bottle is set out.
const mopping_ticks = 170

// The clock doesn't start until the first key is pressed, so a flight begins as `ready`.
pub type Stage = ready | flying | spilled(mishap: Mishap, ticks_left: Int) | finished
pub type Mishap = burst | ran_flat | gave_up

// `burst` carries the liquid that the bottle still held.
pub type Event = landed | refilled | burst(liquid: Int) | ran_flat | replaced

pub data Report { jet: Jet = Jet {}, impact: F64 = 0.0, event: Event? = none }

// The bottle has stood upright on this coaster, with its cap shut, for so many ticks in a row.
pub data Stay { coaster: Int, ticks: Int }

// How a tick left the bottle. One that's been spilled, or only just set out, wasn't in play.
pub data Snapshot { body: Body, is_cap_open: Bool, is_in_play: Bool }

pub type Flight {
  pub readonly route: Route,
  pub readonly bottle: Bottle,
  pub readonly stage: Stage = :ready,
  // These are positions in the route's coasters. The bottle was last filled at `home`.
  pub readonly visited: List<Int> = [0],
  pub readonly home: Int = 0,
  pub readonly ticks: Int = 0,
  pub readonly spills: Int = 0,
  pub readonly has_mint: Bool = true,
  pub readonly stay: Stay? = none,
  // This counts a rest anywhere, and any way up.
  resting_ticks: Int = 0,
  // The ticks since the bottle first lay fallen on something, unless it has been up since.
  pub readonly fallen_ticks: Int? = none,
  // There's one for each tick on the clock. Only the claims read them, so they're never stored.
  pub readonly past: ProofOnly<List<Snapshot>> = proof_only([]),
}
  claim 0 <= @home < @route.coasters().size and @visited.has(@home)
  // No coaster counts twice, and a flight is finished only when it has been to them all.
  claim every i, index in @visited {
    0 <= index < @route.coasters().size and not @visited[..i].has(index)
  }
  claim (@stage == :finished) == (@visited.size == @route.coasters().size)
  // The counts that the code keeps agree with what really happened.
  claim is_latest_stay(@stay, @past, @route.coasters())
  claim has_lain_still(@past, @resting_ticks)
  claim is_latest_fall(@fallen_ticks, @past)
  claim is_support_earned(@bottle.body, @past)
  // Only a tick or the mint can touch the bottle, whatever methods are added later.
  claim every pub method except [advance, drop_mint] { identical(@bottle, old @bottle) }
  // Only a tick can count a landing.
  claim every pub method except [advance] {
    @visited == old @visited and @home == old @home and identical(@past, old @past)
  }
  // Nor can any other method improve the score.
  claim every pub method except [advance] {
    @route == old @route and @ticks == old @ticks and @spills >= old @spills
  }
  // Nothing else uses the mint, and nothing brings it back.
  claim every pub method except [drop_mint] { @has_mint == old @has_mint }

pub fn Flight.new(route: Route) -> Flight {
  require route.can_be_flown()
  claim result.route == route and result.stage == :ready and result.visited == [0]
  claim result.ticks == 0 and result.spills == 0 and result.has_mint
  claim result.bottle.contents == Contents.fresh(route.coasters()[0].drink)

  Flight { route, bottle: filled_at(route.coasters()[0]) }
}

fn filled_at(coaster: Coaster) -> Bottle { Bottle.fresh(coaster.drink, coaster.ground) }

pub fn Flight.home_coaster(self) -> read Coaster { @route.coasters()[@home] }

// The coaster that the flight started on isn't a landing.
pub fn Flight.landings(self) -> Int { @visited.size - 1 }
pub fn Flight.landings_needed(self) -> Int { @route.coasters().size - 1 }

// The coaster that the bottle is directly on top of, whichever way up it is.
pub fn Flight.coaster_below(self) -> Int? { coaster_under(@bottle.body, @route) }

fn coaster_under(body: Body, route: Route) -> Int? {
  route.coasters().find_where(coaster => is_over(body, coaster))
}

fn is_over(body: Body, coaster: Coaster) -> Bool {
  (body.position.x - coaster.ground.x).abs() <= coaster_radius
    and 0.0 < coaster.ground.y - body.position.y <= standing_height + 10.0
}

// However a route is laid out, one coaster can't hide another from a landing.
proof fn is_over_one_at_most(body: Body, route: Route) {
  spec coasters = route.coasters()
  claim every i, one in coasters {
    every j, other in coasters { i == j or not is_over(body, one) or not is_over(body, other) }
  } by {
    is_not_over_both(body, one, other)
  }

  routes.coasters_are_allowed(route)
}

proof fn is_not_over_both(body: Body, one: Coaster, other: Coaster) {
  spec here = spot_at(one.ground)
  spec there = spot_at(other.ground)
  spec are_allowed = is_open(here) and is_open(there) and are_spaced(here, there)
  claim if are_allowed and one.ground == here.ground() and other.ground == there.ground() {
    not is_over(body, one) or not is_over(body, other)
  }

  spots.are_far_apart(here, there)
  spots.are_far_apart(there, here)
  are_close_across(body.position.x, here.x, there.x)
  are_close_in_height(body.position.y, here.y, there.y)
}

// These two take the floats one axis at a time, and leave room for rounding.
proof fn are_close_across(x: F64, one: Int, other: Int) {
  spec is_over_both = (x - F64(one)).abs() <= 62.0 and (x - F64(other)).abs() <= 62.0
  claim if 0 <= one <= 2400 and 0 <= other <= 2400 and is_over_both { (one - other).abs() < 200 }
}

proof fn are_close_in_height(y: F64, one: Int, other: Int) {
  spec is_over_both = 0.0 < F64(one) - y <= 72.0 and 0.0 < F64(other) - y <= 72.0
  claim if 0 <= one <= 1350 and 0 <= other <= 1350 and is_over_both { (one - other).abs() < 100 }
}

fn coaster_stood_on(body: Body, route: Route) -> Int? {
  claim every index, coaster in route.coasters() {
    (result == index) == rests_upright_on(body, coaster)
  }

  claim if result is some(index) { 0 <= index < route.coasters().size }

  proof is_over_one_at_most(body, route)
  if body.is_at_rest() and body.tilt.abs() <= upright_tilt {
    coaster_under(body, route)
  } else {
    none
  }
}

// The coaster that the bottle is standing upright and still on, if it has something to offer.
pub fn Flight.coaster_pouring(self) -> Int? {
  index = try coaster_stood_on(@bottle.body, @route)
  if index != @home or not @bottle.contents.is_full() { index } else { none }
}

pub spec fn is_poured(report: Report) -> Bool {
  report.event == :landed or report.event == :refilled
}

// These two spell out the rule in their own numbers, so that they share no slip with the code.
spec fn is_still(body: Body) -> Bool {
  body.support > 0 and body.velocity.length() < 12.0 and body.spin.abs() < 0.25
}

spec fn rests_upright_on(body: Body, coaster: Coaster) -> Bool {
  is_still(body)
    and body.tilt.abs() <= 0.1
    and (body.position.x - coaster.ground.x).abs() <= 62.0
    and 0.0 < coaster.ground.y - body.position.y <= 72.0
}

spec fn is_settled_on(snapshot: Snapshot, coaster: Coaster) -> Bool {
  snapshot.is_in_play and not snapshot.is_cap_open and rests_upright_on(snapshot.body, coaster)
}

// Whether each of the latest so many ticks left the bottle settled on the coaster.
pub spec fn has_stayed(past: [Snapshot], coaster: Coaster, ticks: Int) -> Bool {
  0 <= ticks <= past.size
    and every i in past.size - ticks..past.size { is_settled_on(past[i], coaster) }
}

spec fn has_lain_still(past: [Snapshot], ticks: Int) -> Bool {
  0 <= ticks <= past.size and every i in past.size - ticks..past.size {
    is_still(past[i].body) and not past[i].is_cap_open
  }
}

// Whether tick `first` left the bottle lying fallen on something, and it has been neither up nor
// spilled since.
spec fn is_down_since(past: [Snapshot], first: Int) -> Bool {
  0 <= first < past.size
    and past[first].body.support > 0
    and every i in first..past.size { past[i].is_in_play and past[i].body.tilt.abs() > 0.5 }
}

pub spec fn has_been_down(past: [Snapshot], ticks: Int) -> Bool {
  any first in 0..past.size - ticks { is_down_since(past, first) }
}

// The count goes back to the start of the fall, and no further.
spec fn is_latest_fall(fallen_ticks: Int?, past: [Snapshot]) -> Bool {
  start = if fallen_ticks is some(ticks) { past.size - 1 - ticks } else { past.size }
  (fallen_ticks is none or is_down_since(past, start))
    and every first in 0..start { not is_down_since(past, first) }
}

// A stay is as long as the unbroken rest that it counts, no more and no less.
spec fn is_latest_stay(stay: Stay?, past: [Snapshot], coasters: [Coaster]) -> Bool {
  every index, coaster in coasters {
    ticks = if stay is some(it) and it.coaster == index { it.ticks } else { 0 }
    has_stayed(past, coaster, ticks)
      and (ticks == past.size or not is_settled_on(past[past.size - ticks - 1], coaster))
  }
}

// Support counts down from 8, so it tells which tick last touched something underneath. A bottle
// that has just been set out is given its support.
spec fn is_support_earned(body: Body, past: [Snapshot]) -> Bool {
  touch = past.size - 10 + body.support
  0 <= body.support <= 8
    and (past.is_empty() or identical(past[past.size - 1].body, body))
    and (body.support == 0
      or touch < 0
      or not past[touch + 1].is_in_play
      or past[touch].body.touches_something_underneath())
}

// The keys only work the cap of a bottle that's in play.
pub spec fn lifts_the_cap(before: Flight, controls: Controls) -> Bool {
  controls.is_cap_open and before.stage is :ready | :flying
}

// The only ways in which the bottle's contents change in a tick.
pub spec fn accounts_for_contents(before: Flight, report: Report, after: Flight) -> Bool {
  (was, now) = (before.bottle.contents, after.bottle.contents)
  match report.event {
    some(:landed | :refilled | :replaced) =>
      report.jet == Jet {} and now == Contents.fresh(after.home_coaster().drink)
    some(:burst(liquid)) => now.total() == 0 and liquid == was.liquid - report.jet.liquid
    some(:ran_flat) | none => if before.stage == :finished or after.stage == :ready {
      now == was
    } else {
      keeps_every_unit(before.bottle, report.jet, after.bottle)
    }
  }
}

// Moves on by one tick.
pub fn Flight.advance(edit self, controls: Controls) -> Report {
  // A landing counts only when the bottle has come to rest, upright, on that coaster.
  claim @visited == if result.event == :landed { old @visited + [@home] } else { old @visited }
  claim if is_poured(result) {
    rests_upright_on(@bottle.body, @home_coaster()) and has_stayed(@past, @home_coaster(), 48)
  }

  // A wall or a ceiling is nothing to land on.
  claim if is_poured(result) {
    any i in @past.size - 9..@past.size { @past[i].body.touches_something_underneath() }
  }

  // Such a rest always counts, unless the bottle bursts or is still full from that same coaster.
  claim every index, coaster in @route.coasters() {
    if old @stage == :flying
        and has_stayed(@past, coaster, 48)
        and result.event is not some(:burst(_)) {
      @home == index and @visited.has(index) and @bottle.contents.is_full()
    }
  }

  claim if result.event == :refilled { @home != old @home or not old @bottle.contents.is_full() }

  // The past is what really happened.
  claim identical(
    @past,
    if @ticks == old @ticks {
      old @past
    } else {
      old @past + [
        Snapshot {
          body: @bottle.body,
          is_cap_open: lifts_the_cap(old self, controls),
          is_in_play: old @stage is :ready | :flying,
        },
      ]
    },
  )

  // The total never grows between refills, and a refill is a full bottle of the coaster's drink.
  claim if is_poured(result) or result.event == :replaced {
    @bottle.contents == Contents.fresh(@home_coaster().drink)
  } else {
    @bottle.contents.total() + result.jet.total() <= old @bottle.contents.total()
  }

  // The bottle's own rules hold at every stage, so nothing vanishes except in a burst or a refill.
  claim obeys_the_nozzle(old @bottle, lifts_the_cap(old self, controls), result.jet)
  claim accounts_for_contents(old self, result, self)

  // A new bottle is only set out after a spill, and never at a coaster that wasn't earned.
  claim if result.event == :replaced { old @stage is :spilled(_, _) }
  claim is_poured(result) or @home == old @home
  claim if old @stage == :finished { identical(self, old self) }
  claim if result.event == :replaced { identical(@bottle, filled_at(@home_coaster())) }

  // The score is made from these. Every spill counts, and so does every tick after the first key.
  claim @route == old @route
  claim @spills == old @spills + if result.event is some(:burst(_) | :ran_flat) { 1 } else { 0 }
  claim @ticks == old @ticks + if @stage == :ready or old @stage == :finished { 0 } else { 1 }
  claim (@stage == :ready) == (old @stage == :ready and controls == Controls {})

  // A bottle in play is lost to a hard bump, or else only once it's spent and has lain still.
  claim (result.event is some(:burst(_)))
    == (result.impact > 300.0 and old @stage is :ready | :flying)
  claim if result.event == :ran_flat { @bottle.is_spent() and has_lain_still(@past, 300) }
  claim if old @stage is :ready | :flying { (@stage is :spilled(_, _)) == (@spills > old @spills) }

  if @stage == :ready and controls != Controls {} { @stage = :flying }
  match @stage {
    :ready | :finished => Report {}
    :flying => @fly(controls)
    :spilled(mishap, ticks_left) => @mop_up(mishap, ticks_left)
  }
}

fn Flight.fly(edit self, controls: Controls) -> Report {
  require @stage == :flying

  @ticks += 1
  outcome = @bottle.advance(controls, wind: @route.wind_at(@bottle.body.position))
  is_resting = @bottle.body.is_at_rest() and not controls.is_cap_open
  @resting_ticks = if is_resting { @resting_ticks + 1 } else { 0 }
  @stay = if is_resting { prolonged(@stay, coaster_stood_on(@bottle.body, @route)) } else { none }
  @fallen_ticks = fall_counted(@fallen_ticks, @bottle.body)
  @past = proof_only(
    @past + [Snapshot { body: @bottle.body, is_cap_open: controls.is_cap_open, is_in_play: true }]
  )
  Report { jet: outcome.jet, impact: outcome.impact, event: @judge(outcome.impact) }
}

fn prolonged(stay: Stay?, stood_on: Int?) -> Stay? {
  coaster = try stood_on
  Stay {
    coaster,
    ticks: if stay is some(so_far) and so_far.coaster == coaster { so_far.ticks + 1 } else { 1 },
  }
}

// Struggling can lift a wedged bottle off what it lay on, so only the start needs support.
fn fall_counted(fallen_ticks: Int?, body: Body) -> Int? {
  if not body.is_toppled() { return none }
  if fallen_ticks is some(ticks) { return ticks + 1 }
  if body.is_supported() { 0 } else { none }
}

fn Flight.judge(edit self, impact: F64) -> Event? {
  require @stage == :flying

  if impact > bursting_speed {
    liquid = @bottle.contents.liquid
    @bottle.contents.spill()
    @abandon(:burst)
    return :burst(liquid)
  }

  if @stay is some(stay) and stay.ticks >= landing_ticks and @coaster_pouring() is some(index) {
    return @land(index)
  }

  if @resting_ticks >= stranding_ticks and @bottle.is_spent() {
    @abandon(:ran_flat)
    return :ran_flat
  }

  none
}

fn Flight.land(edit self, index: Int) -> Event {
  require @stage == :flying and 0 <= index < @route.coasters().size

  @home = index
  @bottle.contents = Contents.fresh(@route.coasters()[index].drink)
  if @visited.has(index) { return :refilled }
  @visited.push(index)
  if @visited.size == @route.coasters().size { @stage = :finished }
  :landed
}

// Only a bottle that's being flown takes the mint. It's then used, however little it did.
pub fn Flight.drop_mint(edit self) {
  // It changes the bottle's contents and nothing else, and a second one changes nothing.
  claim if old @stage == :flying and old @has_mint {
    obeys_the_mint(old @bottle.contents, @bottle.contents) and identical(self, Flight {
      ..old self,
      bottle: Bottle { ..old @bottle, contents: @bottle.contents },
      has_mint: false,
    })
  } else {
    identical(self, old self)
  }

  // It never makes anything, and never leaves the player with less to fly on.
  claim @bottle.contents.total() == old @bottle.contents.total()
  claim @bottle.contents.reachable_pressure() == old @bottle.contents.reachable_pressure()

  if @stage != :flying or not @has_mint { return }
  @has_mint = false
  @bottle.contents.add_mint()
}

// Abandons this bottle, which counts as a spill. A new one follows, on the last coaster.
pub fn Flight.abandon(edit self, mishap: Mishap) {
  claim if old @stage == :flying {
    identical(self, Flight {
      ..old self,
      stage: :spilled(mishap, mopping_ticks),
      spills: old @spills + 1,
    })
  } else {
    identical(self, old self)
  }

  if @stage != :flying { return }
  @stage = :spilled(mishap, mopping_ticks)
  @spills += 1
}

fn Flight.mop_up(edit self, mishap: Mishap, ticks_left: Int) -> Report {
  require @stage is :spilled(_, _)

  @ticks += 1
  @stay = none
  @resting_ticks = 0
  @fallen_ticks = none
  var report = Report { event: :replaced }
  if ticks_left > 1 {
    @stage = :spilled(mishap, ticks_left - 1)
    report = Report { impact: @bottle.advance(Controls {}).impact }
  } else {
    @stage = :flying
    @bottle = filled_at(@route.coasters()[@home])
  }

  @past =
    proof_only(@past + [Snapshot { body: @bottle.body, is_cap_open: false, is_in_play: false }])
  report
}
