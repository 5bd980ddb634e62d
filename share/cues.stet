// Where a show has got to, and what that means for a stagehand. `clock` is the minute on a device,
// which may be wrong.
import ./job_list { ListedJob }
import ./plan { Setup }
import ./running_order { RunningOrder }
import ./show { Show }
import ./spans { ClockMinute }

// A press that has been made isn't in the future, however slow this clock is.
pub fn present(order: RunningOrder, clock: ClockMinute) -> Int {
  max(clock, order.presses.last() else clock)
}

// From the crew call until the show ends. Once it's called, only "End show" ends it.
pub fn is_under_way(order: RunningOrder, clock: ClockMinute) -> Bool {
  if not order.presses.is_empty() { return order.called_segment() is not none }
  order.crew_call <= clock < order.broadcast().until
}

pub fn on_camera(order: RunningOrder, setups: [Setup], clock: ClockMinute) -> read Setup? {
  from setups

  if not order.presses.is_empty() { return setups.get(order.presses.size - 1) }
  setups.first_where(setup => setup.airtime.from <= clock < setup.airtime.until)
}

// Whether the segment on air has had its planned length, and this one follows it.
pub fn is_on_any_moment(order: RunningOrder, segment_id: Str, clock: ClockMinute) -> Bool {
  on_air = order.called_segment() else return false
  order.segments.get(order.presses.size)?.id == segment_id
    and order.start(order.presses.size - 1) + on_air.minutes <= clock
}

// Why a page can't vouch for an area that its own show leaves free.
pub type ReasonToAsk = no_connection | shows_overlap

pub type Cue =
  | keep_out
  | on_next
  | no_window
  | opens_in(Int)
  | ask(ReasonToAsk)
  | clear_for(Int)
  | closed

pub fn cue(
  order: RunningOrder,
  setups: [Setup],
  item: ListedJob,
  clock: ClockMinute,
  reason_to_ask: ReasonToAsk?,
) -> Cue? {
  // From a segment's press until the following one, its area is on camera, whatever the clock says.
  claim if 1 <= order.presses.size <= order.segments.size {
    (result == some(:keep_out))
      == order.segments[order.presses.size - 1].shares_area_with(item.segment)
  }

  // Nobody is sent in by a page that has a reason to ask, or for longer than their window lasts.
  claim if result is some(:clear_for(minutes)) {
    reason_to_ask is none and 0 < minutes <= item.window.until - max(clock, item.window.from)
  }

  if not is_under_way(order, clock) { return none }
  now = present(order, clock)
  live_segment = order.called_segment() else on_camera(order, setups, clock)?.segment
  if live_segment?.shares_area_with(item.segment) == true { return :keep_out }
  if is_on_any_moment(order, item.segment.id, clock) { return :on_next }
  if item.window.minutes() == 0 { return :no_window }
  if now < item.window.from { return :opens_in(item.window.from - now) }
  if now >= item.window.until { return :closed }
  if reason_to_ask is some(why) { :ask(why) } else { :clear_for(item.window.until - now) }
}

// From a saved show to a cue, nobody is sent into the area of the segment that was last called. The
// times and the cue may go by different clocks, and either may be wrong.
pub proof fn keeps_everyone_out_of_shot(
  show: Show,
  minute: ClockMinute,
  setups: [Setup],
  item: ListedJob,
  clock: ClockMinute,
  reason_to_ask: ReasonToAsk?,
) {
  spec aired = show.segments.filter(it => not it.is_standby)
  spec pressed = show.calling.presses.size

  require 1 <= pressed <= aired.size
  require item.segment.area_id is not none and item.segment.area_id == aired[pressed - 1].area_id

  claim if cue(show.order_at(minute), setups, item, clock, reason_to_ask) returns given {
    given == some(:keep_out)
  }
}
