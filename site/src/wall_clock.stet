// The time on this device, which is taken to be the studio's.
import locale
import time

var now = Clock.now()

task keep_time {
  loop {
    await sleep(5s)
    @now = Clock.now()
  }
}

pub live today = locale.local_date(@now) else time.date(@now)
