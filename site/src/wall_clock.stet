// The time on this device, which is taken to be the studio's.
import locale
import time
import ../../share/spans { ClockMinute }

var now = Clock.now()

task keep_time {
  loop {
    await sleep(5s)
    catch_up()
  }
}

// A press can't go by a reading that's some seconds old.
pub fn catch_up() { @now = Clock.now() }

pub live today = locale.local_date(@now) else time.date(@now)

// The current minute as a show on that day counts it, which is negative until the day has begun.
pub fn minute_on(day: time.Date) -> ClockMinute {
  on_the_wall = @now + (locale.utc_offset(@now) else 0s)
  (on_the_wall - day.start_of_day()).ms().floor_div(60_000)
}
