// The lead in one leg of a lunch rush, which is how long the cart can roll before it runs out of
// road. Only events change it. A frame just asks how it stands, since a busy browser may draw one
// before it reports a release that came earlier. Times are in milliseconds.
import ./trip { whole_milliseconds }

pub const full_lead = 3000

// It's `waiting` for the leg's first press, `stopped` by its last hump, and `spent` once an event
// has come too late.
pub type Phase = waiting | running | paused | stopped | spent

// `left` is what there was at the time `since`.
pub type Lead { pub readonly phase: Phase, pub readonly left: Int, pub readonly since: F64 }
  claim 0 <= @left <= 3000
  claim if @phase == :waiting { @left == 3000 }
  claim if @phase == :spent { @left == 0 }

pub fn Lead.new(time: F64) -> Lead { Lead { phase: :waiting, left: full_lead, since: time } }

// How much has been used between `since` and this time. It's measured as a hold is.
fn Lead.used_by(self, time: F64) -> Int {
  if @phase == :running { whole_milliseconds(time - @since, full_lead + 1) } else { 0 }
}

pub fn Lead.left_at(self, time: F64) -> Int {
  claim 0 <= result <= @left
  claim if @phase != :running { result == @left }

  // It runs down in real time, to the nearest millisecond.
  claim if @phase == :running and 0.0 <= time - @since <= F64(@left) {
    (F64(@left - result) - (time - @since)).abs() <= 0.501
  }

  max(@left - @used_by(time), 0)
}

pub fn Lead.has_run_out(self, time: F64) -> Bool {
  claim if @phase != :running { result == (@phase == :spent) }

  // The very millisecond at which it reaches zero is in time, and the next isn't.
  claim if @phase == :running and time - @since <= F64(@left) { not result }
  claim if @phase == :running and time - @since >= F64(@left + 1) { result }

  @phase == :spent or @used_by(time) > @left
}

// Brings the lead up to this time, and then runs it or pauses it, unless it has run out.
pub fn Lead.run(edit self, time: F64) {
  claim @phase == if old @has_run_out(time) { :spent } else { :running }
  claim @left == old @left_at(time) and identical(@since, time)

  @enter(:running, time)
}

pub fn Lead.pause(edit self, time: F64) {
  if @phase == :running { @enter(:paused, time) }
}

// Pauses it, so that the time from this press on costs nothing. The press is earlier than `since`
// if it came during the hump before.
pub fn Lead.rewind(edit self, pressed: F64) {
  proved require @phase == :running

  @left = min(@left + whole_milliseconds(@since - pressed, full_lead), full_lead)
  @phase = :paused
}

fn Lead.enter(edit self, phase: Phase, time: F64) {
  proved require phase is :running | :paused

  self = Lead {
    phase: if @has_run_out(time) { :spent } else { phase },
    left: @left_at(time),
    since: time,
  }
}

// Adds what a hump has earned. A leg's last hump also stops the lead.
pub fn Lead.add(edit self, earned: Size, is_last: Bool) {
  proved require @phase == :running

  claim @left == min(old @left + earned, 3000) and identical(@since, old @since)
  claim @phase == if is_last { :stopped } else { :running }

  @left = min(@left + earned, full_lead)
  if is_last { @phase = :stopped }
}
