// What a flight's claims say about the ticks that have gone by. None of this is in the built game.
import ./body { Body }
import ./flight { Stay }
import ./routes { Coaster }

// How a tick left the bottle. One that's been spilled, or only just set out, wasn't in play.
pub data Snapshot { body: Body, is_cap_open: Bool, is_in_play: Bool }

// These two spell out the rule in their own numbers, so that they share no slip with the code.
spec fn is_still(body: Body) -> Bool {
  body.support > 0 and body.velocity.length() < 12.0 and body.spin.abs() < 0.25
}

pub spec fn rests_upright_on(body: Body, coaster: Coaster) -> Bool {
  is_still(body)
    and body.tilt.abs() <= 0.1
    and (body.position.x - coaster.ground.x).abs() <= 62.0
    and 0.0 < coaster.ground.y - body.position.y <= 72.0
}

spec fn is_settled_on(snapshot: Snapshot, coaster: Coaster) -> Bool {
  snapshot.is_in_play and not snapshot.is_cap_open and rests_upright_on(snapshot.body, coaster)
}

// Whether each of the latest so many ticks left the bottle settled on the coaster.
pub spec fn has_stayed(past: [Snapshot], coaster: Coaster, ticks: Int) -> Bool {
  0 <= ticks <= past.size
    and every i in past.size - ticks..past.size { is_settled_on(past[i], coaster) }
}

// A stay is as long as the unbroken rest that it counts, no more and no less.
pub spec fn is_latest_stay(stay: Stay?, past: [Snapshot], coasters: [Coaster]) -> Bool {
  every index, coaster in coasters {
    ticks = if stay is some(it) and it.coaster == index { it.ticks } else { 0 }
    has_stayed(past, coaster, ticks)
      and (ticks == past.size or not is_settled_on(past[past.size - ticks - 1], coaster))
  }
}

pub spec fn has_lain_still(past: [Snapshot], ticks: Int) -> Bool {
  0 <= ticks <= past.size and every i in past.size - ticks..past.size {
    is_still(past[i].body) and not past[i].is_cap_open
  }
}

// Whether tick `first` left the bottle lying fallen on something, and it has been neither up nor
// spilled since.
spec fn is_down_since(past: [Snapshot], first: Int) -> Bool {
  0 <= first < past.size
    and past[first].body.support > 0
    and every i in first..past.size { past[i].is_in_play and past[i].body.tilt.abs() > 0.5 }
}

pub spec fn has_been_down(past: [Snapshot], ticks: Int) -> Bool {
  any first in 0..past.size - ticks { is_down_since(past, first) }
}

// The count goes back to the start of the fall, and no further.
pub spec fn is_latest_fall(fallen_ticks: Int?, past: [Snapshot]) -> Bool {
  start = if fallen_ticks is some(ticks) { past.size - 1 - ticks } else { past.size }
  (fallen_ticks is none or is_down_since(past, start))
    and every first in 0..start { not is_down_since(past, first) }
}

// A tick sets support to 8 if it starts with something underneath, and each later one takes 1 off.
// So the latest snapshot's support says how far back that tick was, and the touch shows in the
// snapshot before it. A bottle that has just been set out is given its support.
pub spec fn is_support_earned(body: Body, past: [Snapshot]) -> Bool {
  renewal = past.size - 1 - (8 - body.support)
  touch = renewal - 1
  0 <= body.support <= 8
    and (past.is_empty() or identical(past[past.size - 1].body, body))
    and (body.support == 0
      or touch < 0
      or not past[renewal].is_in_play
      or past[touch].body.touches_something_underneath())
}
