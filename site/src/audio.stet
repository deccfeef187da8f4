// The sounds, which are all made from noise and plain tones.
import browser
import random
import storage
import ./rules/bottle { Bottle }
import ./rules/flight { Report }

// `hiss` is always running. Its filter and its volume turn it into a jet, a sigh or a fizz.
data Speaker { context: AudioContext, noise: AudioBuffer, hiss: GainNode, filter: BiquadFilterNode }

const fanfare: List<F64> = [523.25, 659.25, 783.99, 1046.5]

pub live is_on = @choice.value
live choice = storage.slot("lemonade-lander-sound", true)

var speaker: Speaker? = none

pub fn toggle() { @choice.set(not @is_on) }

// A browser allows sound only after a click or a key press, so this is called when a flight starts.
pub fn wake() {
  if @speaker is not none or not window.supports("AudioContext") { return }
  context = AudioContext()
  noise = white_noise()
  (filter, hiss) = (BiquadFilterNode(context, type: :bandpass), GainNode(context, gain: 0))
  source = AudioBufferSourceNode(context, buffer: noise, loop_value: true)
  source.connect(filter)
  filter.connect(hiss)
  hiss.connect(context.destination)
  source.start()
  @speaker = Speaker { context, noise, hiss, filter }
}

fn white_noise() -> AudioBuffer {
  var dice = random.new(1)
  samples = List.filled_by(48_000, _ => F32(dice.float() * 2.0 - 1.0))
  noise = AudioBuffer(length: samples.size, sample_rate: 48_000)
  noise.copy_to_channel(Float32Array(samples), 0)
  noise
}

// Plays what happened in one tick.
pub fn follow(report: Report, bottle: Bottle) {
  // With the sound off, the hiss is only ever turned down, and nothing else is started.
  claim before set_hiss(volume, _) { @is_on or volume == 0.0 }
  claim if not old @is_on { play never called }

  if not @is_on { return hush() }
  strength = F64(report.jet.speed) / 70.0
  if report.jet.liquid > 0 {
    set_hiss(0.5 * strength, 350.0 + 900.0 * strength)
  } else if report.jet.free > 0 {
    set_hiss(0.2 * strength, 3800.0)
  } else {
    set_hiss(
      if bottle.contents.dissolved > 0 { F64(bottle.slosh.effort()) / 1200.0 } else { 0.0 },
      7000.0,
    )
  }

  match report.event {
    some(:landed) => for i, pitch in fanfare { tone(pitch, 0.16, F64(i) * 0.08) }
    some(:refilled | :replaced) => for i in 0..4 {
      tone(240.0 + F64(i) * 55.0, 0.14, F64(i) * 0.07)
    }
    some(:ran_flat) => for i in 0..3 { tone(262.0 - F64(i) * 30.0, 0.14, F64(i) * 0.2) }
    some(:burst(_)) => splat()
    none => if report.impact > 100.0 { tone(110.0, report.impact / 900.0, 0.0) }
  }
}

pub fn hush() { set_hiss(0.0, 2000.0) }

fn set_hiss(volume: F64, pitch: F64) {
  out = @speaker else return
  out.hiss.gain.set_target_at_time(volume, out.context.current_time, 0.03)
  out.filter.frequency.set_target_at_time(pitch, out.context.current_time, 0.03)
}

fn tone(pitch: F64, volume: F64, delay: F64) {
  out = @speaker else return
  play(OscillatorNode(out.context, frequency: pitch, type: :triangle), out.context, volume, delay)
}

fn splat() {
  out = @speaker else return
  play(
    AudioBufferSourceNode(out.context, buffer: out.noise, playback_rate: 0.25),
    out.context,
    0.5,
    0.0,
  )
  tone(70.0, 0.5, 0.0)
}

// Starts a sound after `delay` seconds, and lets it die away.
fn play(source: AudioScheduledSourceNode, context: AudioContext, volume: F64, delay: F64) {
  start = context.current_time + delay
  fade = GainNode(context)
  fade.gain.set_value_at_time(volume, start)
  fade.gain.exponential_ramp_to_value_at_time(0.001, start + 0.5)
  source.connect(fade)
  fade.connect(context.destination)
  source.start(start)
  source.stop(start + 0.5)
}
