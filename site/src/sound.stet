// The paver hums a note that climbs for as long as it's held, so each side has a pitch to let go at
// and a lopsided wheel has a tune. A good hump rings that pitch.
import browser
import storage
import ./rules/hump { Hump }

live muted = storage.slot("square-wheels.muted", false)
pub live is_on = not @muted.value

// A browser allows sound only after a click or a key press, so this is made for the first note.
var audio: AudioContext? = none
var hum: GainNode? = none

pub fn toggle() {
  stop_hum()
  @muted.set(@is_on)
}

// The pitch goes up an octave a second.
fn pitch_after(milliseconds: Int) -> F64 { 165.0 * (F64(milliseconds) / 1000.0).exp2() }

pub fn start_hum(longest: Int) {
  context = speakers() else return
  now = context.current_time
  end = now + F64(longest) / 1000.0
  tone = OscillatorNode(context, type: :triangle)
  tone.frequency.set_value_at_time(pitch_after(0), now)
  tone.frequency.exponential_ramp_to_value_at_time(pitch_after(longest), end)
  volume = GainNode(context, gain: 0.0)
  volume.gain.set_target_at_time(0.12, now, 0.02)
  tone.connect(volume)
  volume.connect(context.destination)
  tone.start(now)
  tone.stop(end + 0.2)
  @hum = volume
}

pub fn stop_hum() {
  if @hum is some(volume) and @audio is some(context) {
    volume.gain.set_target_at_time(0.0, context.current_time, 0.015)
  }

  @hum = none
}

pub fn finish(hump: Hump) {
  note = 2.0 * pitch_after(hump.ideal)
  if hump.spill() > 0 { ring(130.0, to: 60.0, length: 0.25) } else { ring(note) }
  if hump.verdict() == :perfect { ring(1.5 * note, delay: 0.07) }
}

pub fn splash(loss: Int) {
  for drop in 0..min(loss.ceil_div(10), 6) {
    pitch = 380.0 + F64(drop * 170 % 400)
    ring(pitch, to: 2.2 * pitch, delay: 0.06 * F64(drop), length: 0.09)
  }
}

pub fn fanfare(stars: Int) {
  for i, note in [523.25, 659.26, 783.99, 1046.5][..stars + 1] {
    ring(note, delay: 0.6 + 0.13 * F64(i))
  }
}

// Plays a note that dies away, and that slides to another pitch if it's given one.
fn ring(pitch: F64, to: F64? = none, delay: F64 = 0.0, length: F64 = 0.5) {
  context = speakers() else return
  start = context.current_time + delay
  tone = OscillatorNode(context, type: :sine)
  tone.frequency.set_value_at_time(pitch, start)
  tone.frequency.exponential_ramp_to_value_at_time(to else pitch, start + length)
  volume = GainNode(context)
  volume.gain.set_value_at_time(0.2, start)
  volume.gain.exponential_ramp_to_value_at_time(0.001, start + length)
  tone.connect(volume)
  volume.connect(context.destination)
  tone.start(start)
  tone.stop(start + length)
}

fn speakers() -> AudioContext? {
  if not @is_on or not window.supports("AudioContext") { return none }
  if @audio is none { @audio = AudioContext() }
  wake()
  @audio
}

// A finger going down doesn't count as a click, so on a phone the sound starts out suspended.
action wake() {
  overlap if running

  if @audio is some(context) and context.state == :suspended {
    _ = await context.resume() catch _ {}
  }
}
