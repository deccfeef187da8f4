// How the liquid moves. Rocking the bottle both swings it, which spoils the aim, and froths it,
// which frees the gas.
import ./contents { Effort }
import ./ticks { tick_seconds }

// The liquid swings like a pendulum, nearly twice a second, which is a lazy waggle.
const stiffness = 130.0
const widest_swing = 1.45

// How much of a change in the bottle's spin the liquid picks up.
const grip = 2.7

const froth_fading = 2.5

// One touch of a tilt key raises less froth than this, so careful steering frees no gas.
const harmless_froth = 2.2
const effort_per_froth = 8.0

// `angle` is how far the liquid has swung from level.
pub data Slosh { angle: F64 = 0.0, speed: F64 = 0.0, froth: F64 = 0.0 }

// Moves on by one tick, in which the bottle's spin has changed by `jolt`.
pub fn Slosh.advance(edit self, jolt: F64, thickness: F64) {
  @speed += jolt * grip - (@angle * stiffness + @speed * thickness) * tick_seconds
  @angle += @speed * tick_seconds
  if @angle.abs() > widest_swing {
    @angle = widest_swing.copysign(@angle)
    @speed = 0.0
  }

  @froth += jolt.abs() - @froth * froth_fading * tick_seconds
}

pub fn Slosh.effort(self) -> Effort {
  ((@froth - harmless_froth) * effort_per_froth).to_int_clamped(0, 100)
}
