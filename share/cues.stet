// Where a show has got to. `clock` is the minute on a device, which may be wrong.
import ./plan { Setup }
import ./running_order { RunningOrder }
import ./spans { ClockMinute }

// A press that has been made isn't in the future, however slow this clock is.
pub fn present(order: RunningOrder, clock: ClockMinute) -> Int {
  max(clock, order.presses.last() else clock)
}

// From the crew call until the show ends. Once it's called, only "End show" ends it.
pub fn is_under_way(order: RunningOrder, clock: ClockMinute) -> Bool {
  if not order.presses.is_empty() { return order.called_segment() is not none }
  order.crew_call <= clock < order.broadcast().until
}

pub fn on_camera(order: RunningOrder, setups: [Setup], clock: ClockMinute) -> read Setup? {
  from setups

  if not order.presses.is_empty() { return setups.get(order.presses.size - 1) }
  setups.first_where(setup => setup.airtime.from <= clock < setup.airtime.until)
}
