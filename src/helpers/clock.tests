// A scene's clock, which starts on Monday, March 1, 2027, just after 09:00.
import time
import server/scenarios { move_clock, wait }

// Goes to a time on 1 March.
pub fn set_clock(hour_and_minute: Str) {
  move_clock((time.parse("2027-03-01T{hour_and_minute}:00Z") else never) - Clock.now())
}

// The same, and then gives the open pages time to notice.
pub fn wait_until(hour_and_minute: Str) {
  set_clock(hour_and_minute)
  wait(6s)
}
