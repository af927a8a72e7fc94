// Plays the notes that sound.stet chooses. It's a port, so that a test can listen in its place.
import browser

// A note slides from one pitch to another, in hertz. Its length and its delay are in seconds.
pub data Note { from: F64, to: F64, length: F64, delay: F64 = 0.0 }

pub port Speaker {
  // A hum stays as loud until it's stopped, and a ring dies away.
  start_hum(note: Note)
  stop_hum()
  ring(note: Note)
}

pub data WebAudio {}

pub WebAudio is Speaker {
  fn start_hum(self, note: Note) { play_hum(note) }
  fn stop_hum(self) { fade_hum() }
  fn ring(self, note: Note) { play_ring(note) }
}

// A browser allows sound only after a click or a key press, so this is made for the first note.
var audio: AudioContext? = none
var hum: GainNode? = none

fn play_hum(note: Note) {
  context = open_audio() else return
  start = context.current_time + note.delay
  tone = OscillatorNode(context, type: :triangle)
  tone.frequency.set_value_at_time(note.from, start)
  tone.frequency.exponential_ramp_to_value_at_time(note.to, start + note.length)
  volume = GainNode(context, gain: 0.0)
  volume.gain.set_target_at_time(0.12, start, 0.02)
  tone.connect(volume)
  volume.connect(context.destination)
  tone.start(start)
  tone.stop(start + note.length + 0.2)
  @hum = volume
}

fn fade_hum() {
  if @hum is some(volume) and @audio is some(context) {
    volume.gain.set_target_at_time(0.0, context.current_time, 0.015)
  }

  @hum = none
}

fn play_ring(note: Note) {
  context = open_audio() else return
  start = context.current_time + note.delay
  tone = OscillatorNode(context, type: :sine)
  tone.frequency.set_value_at_time(note.from, start)
  tone.frequency.exponential_ramp_to_value_at_time(note.to, start + note.length)
  volume = GainNode(context)
  volume.gain.set_value_at_time(0.2, start)
  volume.gain.exponential_ramp_to_value_at_time(0.001, start + note.length)
  tone.connect(volume)
  volume.connect(context.destination)
  tone.start(start)
  tone.stop(start + note.length)
}

fn open_audio() -> AudioContext? {
  if not window.supports("AudioContext") { return none }
  if @audio is none { @audio = AudioContext() }
  wake()
  @audio
}

// A finger going down doesn't count as a click, so on a phone the sound starts out suspended.
action wake() {
  overlap if running

  if @audio is some(context) and context.state == :suspended {
    _ = await context.resume() catch _ {}
  }
}
