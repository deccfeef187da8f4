// One attempt at a route: its landings, its refills and its spills. `Flight.advance` is a tick,
// and its steps follow it.
import ./body { Body }
import ./bottle { Bottle, Controls, keeps_every_unit, obeys_the_nozzle }
import ./contents { Contents, Jet, obeys_the_mint }
import ./past {
  Snapshot, has_lain_still, has_stayed, is_latest_fall, is_latest_stay, is_support_earned,
  rests_upright_on,
}
import ./routes { Coaster, Route }
import ./standing { coaster_stood_on, coaster_under }

// A bump that's faster than this bursts the bottle.
pub const bursting_speed = 300.0

// How long the bottle has to rest, with its cap shut, to land or to be given up for flat.
pub const landing_ticks = 48
const stranding_ticks = 300

// How long a spill lies there before a new bottle is set out.
const mopping_ticks = 170

// The clock doesn't start until the first key is pressed, so a flight begins as `ready`.
pub type Stage = ready | flying | spilled(mishap: Mishap, ticks_left: Int) | finished
pub type Mishap = burst | ran_flat | gave_up

// `burst` carries the liquid that the bottle still held.
pub type Event = landed | refilled | burst(liquid: Int) | ran_flat | replaced

pub data Report { jet: Jet = Jet {}, impact: F64 = 0.0, event: Event? = none }

// The bottle has stood upright on this coaster, with its cap shut, for so many ticks in a row.
pub data Stay { coaster: Int, ticks: Int }

pub type Flight {
  pub readonly route: Route,
  pub readonly bottle: Bottle,
  pub readonly stage: Stage = :ready,
  // These are positions in the route's coasters. The bottle was last filled at `home`.
  pub readonly visited: List<Int> = [0],
  pub readonly home: Int = 0,
  pub readonly ticks: Int = 0,
  pub readonly spills: Int = 0,
  pub readonly has_mint: Bool = true,
  pub readonly stay: Stay? = none,
  // This counts a rest anywhere, and any way up.
  resting_ticks: Int = 0,
  // The ticks since the bottle first lay fallen on something, unless it has been up since.
  pub readonly fallen_ticks: Int? = none,
  // There's one for each tick on the clock. Only the claims read them, so they're never stored.
  pub readonly past: ProofOnly<List<Snapshot>> = proof_only([]),
}
  claim 0 <= @home < @route.coasters().size and @visited.has(@home)
  // No coaster counts twice, and a flight is finished only when it has been to them all.
  claim every i, index in @visited {
    0 <= index < @route.coasters().size and not @visited[..i].has(index)
  }
  claim (@stage == :finished) == (@visited.size == @route.coasters().size)
  // The counts that the code keeps agree with what really happened.
  claim is_latest_stay(@stay, @past, @route.coasters())
  claim has_lain_still(@past, @resting_ticks)
  claim is_latest_fall(@fallen_ticks, @past)
  claim is_support_earned(@bottle.body, @past)
  // Only a tick or the mint can touch the bottle, whatever methods are added later.
  claim every pub method except [advance, drop_mint] { identical(@bottle, old @bottle) }
  // Only a tick can count a landing.
  claim every pub method except [advance] {
    @visited == old @visited and @home == old @home and identical(@past, old @past)
  }
  // Nor can any other method improve the score.
  claim every pub method except [advance] {
    @route == old @route and @ticks == old @ticks and @spills >= old @spills
  }
  // Nothing else uses the mint, and nothing brings it back.
  claim every pub method except [drop_mint] { @has_mint == old @has_mint }

pub fn Flight.new(route: Route) -> Flight {
  require route.can_be_flown()
  claim result.route == route and result.stage == :ready and result.visited == [0]
  claim result.ticks == 0 and result.spills == 0 and result.has_mint
  claim result.bottle.contents == Contents.fresh(route.coasters()[0].drink)

  Flight { route, bottle: filled_at(route.coasters()[0]) }
}

fn filled_at(coaster: Coaster) -> Bottle { Bottle.fresh(coaster.drink, coaster.ground) }

// Moves on by one tick.
pub fn Flight.advance(edit self, controls: Controls) -> Report {
  // A landing counts only when the bottle has come to rest, upright, on that coaster.
  claim @visited == if result.event == :landed { old @visited + [@home] } else { old @visited }
  claim if is_poured(result) {
    rests_upright_on(@bottle.body, @home_coaster()) and has_stayed(@past, @home_coaster(), 48)
  }

  // A wall or a ceiling is nothing to land on. Support lasts for 8 ticks, and the touch that earned
  // it shows in the snapshot before the first of those, which makes 9.
  claim if is_poured(result) {
    any i in @past.size - 9..@past.size { @past[i].body.touches_something_underneath() }
  }

  // Such a rest always counts, unless the bottle bursts or is still full from that same coaster.
  claim every index, coaster in @route.coasters() {
    if old @stage == :flying
        and has_stayed(@past, coaster, 48)
        and result.event is not some(:burst(_)) {
      @home == index and @visited.has(index) and @bottle.contents.is_full()
    }
  }

  claim if result.event == :refilled { @home != old @home or not old @bottle.contents.is_full() }

  // The past is what really happened.
  claim identical(
    @past,
    if @ticks == old @ticks {
      old @past
    } else {
      old @past + [
        Snapshot {
          body: @bottle.body,
          is_cap_open: lifts_the_cap(old self, controls),
          is_in_play: old @stage is :ready | :flying,
        },
      ]
    },
  )

  // The total never grows between refills, and a refill is a full bottle of the coaster's drink.
  claim if is_poured(result) or result.event == :replaced {
    @bottle.contents == Contents.fresh(@home_coaster().drink)
  } else {
    @bottle.contents.total() + result.jet.total() <= old @bottle.contents.total()
  }

  // The bottle's own rules hold at every stage, so nothing vanishes except in a burst or a refill.
  claim obeys_the_nozzle(old @bottle, lifts_the_cap(old self, controls), result.jet)
  claim accounts_for_contents(old self, result, self)

  // A new bottle is only set out after a spill, and never at a coaster that wasn't earned.
  claim if result.event == :replaced { old @stage is :spilled(_, _) }
  claim is_poured(result) or @home == old @home
  claim if old @stage == :finished { identical(self, old self) }
  claim if result.event == :replaced { identical(@bottle, filled_at(@home_coaster())) }

  // The score is made from these. Every spill counts, and so does every tick after the first key.
  claim @route == old @route
  claim @spills == old @spills + if result.event is some(:burst(_) | :ran_flat) { 1 } else { 0 }
  claim @ticks == old @ticks + if @stage == :ready or old @stage == :finished { 0 } else { 1 }
  claim (@stage == :ready) == (old @stage == :ready and controls == Controls {})

  // A bottle in play is lost to a hard bump, or else only once it's spent and has lain still.
  claim (result.event is some(:burst(_)))
    == (result.impact > 300.0 and old @stage is :ready | :flying)
  claim if result.event == :ran_flat { @bottle.is_spent() and has_lain_still(@past, 300) }
  claim if old @stage is :ready | :flying { (@stage is :spilled(_, _)) == (@spills > old @spills) }

  if @stage == :ready and controls != Controls {} { @stage = :flying }
  match @stage {
    :ready | :finished => Report {}
    :flying => @fly(controls)
    :spilled(mishap, ticks_left) => @mop_up(mishap, ticks_left)
  }
}

fn Flight.fly(edit self, controls: Controls) -> Report {
  require @stage == :flying

  @ticks += 1
  outcome = @bottle.advance(controls, wind: @route.wind_at(@bottle.body.position))
  is_resting = @bottle.body.is_at_rest() and not controls.is_cap_open
  @resting_ticks = if is_resting { @resting_ticks + 1 } else { 0 }
  @stay = if is_resting { prolonged(@stay, coaster_stood_on(@bottle.body, @route)) } else { none }
  @fallen_ticks = fall_counted(@fallen_ticks, @bottle.body)
  @past = proof_only(
    @past + [Snapshot { body: @bottle.body, is_cap_open: controls.is_cap_open, is_in_play: true }]
  )
  Report { jet: outcome.jet, impact: outcome.impact, event: @judge(outcome.impact) }
}

fn prolonged(stay: Stay?, stood_on: Int?) -> Stay? {
  coaster = try stood_on
  Stay {
    coaster,
    ticks: if stay is some(so_far) and so_far.coaster == coaster { so_far.ticks + 1 } else { 1 },
  }
}

// Struggling can lift a wedged bottle off what it lay on, so only the start needs support.
fn fall_counted(fallen_ticks: Int?, body: Body) -> Int? {
  if not body.is_toppled() { return none }
  if fallen_ticks is some(ticks) { return ticks + 1 }
  if body.is_supported() { 0 } else { none }
}

fn Flight.judge(edit self, impact: F64) -> Event? {
  require @stage == :flying

  if impact > bursting_speed {
    liquid = @bottle.contents.liquid
    @bottle.contents.spill()
    @abandon(:burst)
    return :burst(liquid)
  }

  if @stay is some(stay) and stay.ticks >= landing_ticks and @coaster_pouring() is some(index) {
    return @land(index)
  }

  if @resting_ticks >= stranding_ticks and @bottle.is_spent() {
    @abandon(:ran_flat)
    return :ran_flat
  }

  none
}

fn Flight.land(edit self, index: Int) -> Event {
  require @stage == :flying and 0 <= index < @route.coasters().size

  @home = index
  @bottle.contents = Contents.fresh(@route.coasters()[index].drink)
  if @visited.has(index) { return :refilled }
  @visited.push(index)
  if @visited.size == @route.coasters().size { @stage = :finished }
  :landed
}

fn Flight.mop_up(edit self, mishap: Mishap, ticks_left: Int) -> Report {
  require @stage is :spilled(_, _)

  @ticks += 1
  @stay = none
  @resting_ticks = 0
  @fallen_ticks = none
  var report = Report { event: :replaced }
  if ticks_left > 1 {
    @stage = :spilled(mishap, ticks_left - 1)
    report = Report { impact: @bottle.advance(Controls {}).impact }
  } else {
    @stage = :flying
    @bottle = filled_at(@route.coasters()[@home])
  }

  @past =
    proof_only(@past + [Snapshot { body: @bottle.body, is_cap_open: false, is_in_play: false }])
  report
}

// Only a bottle that's being flown takes the mint. It's then used, however little it did.
pub fn Flight.drop_mint(edit self) {
  // It changes the bottle's contents and nothing else, and a second one changes nothing.
  claim if old @stage == :flying and old @has_mint {
    obeys_the_mint(old @bottle.contents, @bottle.contents) and identical(self, Flight {
      ..old self,
      bottle: Bottle { ..old @bottle, contents: @bottle.contents },
      has_mint: false,
    })
  } else {
    identical(self, old self)
  }

  // It never makes anything, and never leaves the player with less to fly on.
  claim @bottle.contents.total() == old @bottle.contents.total()
  claim @bottle.contents.reachable_pressure() == old @bottle.contents.reachable_pressure()

  if @stage != :flying or not @has_mint { return }
  @has_mint = false
  @bottle.contents.add_mint()
}

// Abandons this bottle, which counts as a spill. A new one follows, on the last coaster.
pub fn Flight.abandon(edit self, mishap: Mishap) {
  claim if old @stage == :flying {
    identical(self, Flight {
      ..old self,
      stage: :spilled(mishap, mopping_ticks),
      spills: old @spills + 1,
    })
  } else {
    identical(self, old self)
  }

  if @stage != :flying { return }
  @stage = :spilled(mishap, mopping_ticks)
  @spills += 1
}

pub fn Flight.home_coaster(self) -> read Coaster { @route.coasters()[@home] }

// The coaster that the flight started on isn't a landing.
pub fn Flight.landings(self) -> Int { @visited.size - 1 }
pub fn Flight.landings_needed(self) -> Int { @route.coasters().size - 1 }

// The coaster that the bottle is directly on top of, whichever way up it is.
pub fn Flight.coaster_below(self) -> Int? { coaster_under(@bottle.body, @route) }

// The coaster that the bottle is standing upright and still on, if it has something to offer.
pub fn Flight.coaster_pouring(self) -> Int? {
  index = try coaster_stood_on(@bottle.body, @route)
  if index != @home or not @bottle.contents.is_full() { index } else { none }
}

// These name parts of a tick's claims, so that the world can claim them too.

pub spec fn is_poured(report: Report) -> Bool {
  report.event == :landed or report.event == :refilled
}

// The keys only work the cap of a bottle that's in play.
pub spec fn lifts_the_cap(before: Flight, controls: Controls) -> Bool {
  controls.is_cap_open and before.stage is :ready | :flying
}

// The only ways in which the bottle's contents change in a tick.
pub spec fn accounts_for_contents(before: Flight, report: Report, after: Flight) -> Bool {
  (was, now) = (before.bottle.contents, after.bottle.contents)
  match report.event {
    some(:landed | :refilled | :replaced) =>
      report.jet == Jet {} and now == Contents.fresh(after.home_coaster().drink)
    some(:burst(liquid)) => now.total() == 0 and liquid == was.liquid - report.jet.liquid
    some(:ran_flat) | none => if before.stage == :finished or after.stage == :ready {
      now == was
    } else {
      keeps_every_unit(before.bottle, report.jet, after.bottle)
    }
  }
}
