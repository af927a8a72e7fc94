// The paver hums a note that climbs for as long as it's held, so each side has a pitch to let go at
// and a lopsided wheel has a tune. A good hump rings that pitch.
import storage
import ./rules/hump { Hump }
import ./speaker { Note, Speaker }

live muted = storage.slot("square-wheels.muted", false)
pub live is_on = not @muted.value

pub fn toggle() {
  stop_hum()
  @muted.set(@is_on)
}

// The pitch goes up an octave a second.
fn pitch_after(milliseconds: Int) -> F64 { 165.0 * (F64(milliseconds) / 1000.0).exp2() }

// A hold that takes over from another has already been held for a while.
pub fn start_hum(held: Int, longest: Int) {
  if not @is_on or held == longest { return }
  Speaker.start_hum(Note {
    from: pitch_after(held),
    to: pitch_after(longest),
    length: F64(longest - held) / 1000.0,
  })
}

pub fn stop_hum() { Speaker.stop_hum() }

pub fn finish(hump: Hump) {
  note = 2.0 * pitch_after(hump.ideal)
  if hump.spill() > 0 { ring(130.0, to: 60.0, length: 0.25) } else { ring(note) }
  if hump.verdict() == :perfect { ring(1.5 * note, delay: 0.07) }
}

pub fn splash(loss: Int) {
  for drop in 0..min(loss.ceil_div(10), 6) {
    pitch = 380.0 + F64(drop * 170 % 400)
    ring(pitch, to: 2.2 * pitch, delay: 0.06 * F64(drop), length: 0.09)
  }
}

pub fn fanfare(stars: Int) {
  for i, note in [523.25, 659.26, 783.99, 1046.5][..stars + 1] {
    ring(note, delay: 0.6 + 0.13 * F64(i))
  }
}

// Plays a note that dies away, and that slides to another pitch if it's given one.
fn ring(pitch: F64, to: F64? = none, delay: F64 = 0.0, length: F64 = 0.5) {
  if @is_on {
    Speaker.ring(Note { from: pitch, to: to else pitch, length, delay })
  }
}
