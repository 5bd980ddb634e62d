// What the presses and the clock add while a show is going out. These only advise, and the server
// refuses nothing by them.
import ../../share/cues
import ../../share/job_list { ListedJob }
import ../../share/plan { Setup }
import ../../share/spans { ClockMinute, clock }
import ./morning { Morning }
import ./wall_clock

fn device_minute(morning: Morning) -> ClockMinute {
  wall_clock.minute_on(morning.board.show.details.date)
}

pub fn minute_now(morning: Morning) -> Int { cues.present(morning.order, device_minute(morning)) }

pub fn is_under_way(morning: Morning) -> Bool {
  cues.is_under_way(morning.order, device_minute(morning))
}

fn on_camera(morning: Morning) -> Setup? {
  cues.on_camera(morning.order, morning.setups, device_minute(morning))
}

pub view OnAirSign(morning: Morning) {
  if on_camera(morning) is some(setup) {
    <p class="on-air">
      <b>"On air"</b>
      <span>
        <strong>{morning.area(setup.segment).name}</strong>
        " · {setup.segment.title}, until {clock(setup.airtime.until)}"
      </span>
      if morning.board.show.is_called() { <Drift morning={morning}/> }
    </p>
  } else if morning.board.show.has_ended() {
    <p class="on-air has-ended">
      <b>"Off air"</b>
      <span>"Ended at {clock(morning.order.broadcast().until)}"</span>
      <Drift morning={morning}/>
    </p>
  }
}

view Drift(morning: Morning) {
  live over = morning.order.broadcast().until - morning.board.show.calling.planned_end

  if @over == 0 {
    <strong class="drift badge success">"On time"</strong>
  } else if @over > 0 {
    <strong class="drift badge danger">"{@over} min over"</strong>
  } else {
    <strong class="drift badge warning">"{-@over} min under"</strong>
  }
}

// Tells a stagehand whether they can get on with a job.
pub view AreaCue(item: ListedJob, morning: Morning) {
  live now = minute_now(morning)

  if not is_under_way(morning) { return }
  if on_camera(morning) is some(setup) and setup.segment.shares_area_with(item.segment) {
    <span class="cue status danger">"On camera: keep out"</span>
  } else if item.window.minutes() == 0 {
    <span class="cue status warning">"It has no window"</span>
  } else if @now < item.window.from {
    <span class="cue status">"Window opens in {item.window.from - @now} min"</span>
  } else if @now < item.window.until and not morning.board.overlaps.is_empty() {
    <span class="cue status warning">"Shows overlap: ask before going in"</span>
  } else if @now < item.window.until {
    <span class="cue status success">"Clear for {item.window.until - @now} more min"</span>
  } else {
    <span class="cue status warning">"Its window has closed"</span>
  }
}

// A setup can fit its window and still be out of reach, if too much of the window has gone by.
pub fn late_setups(morning: Morning) -> List<Setup> {
  now = minute_now(morning)
  morning.setups.filter(setup => setup.fits() and 0 < setup.window.until - now < work_left(setup))
}

fn work_left(setup: Setup) -> Int {
  setup.jobs.filter(it => not it.job.is_done()).sum(it => it.job.details.minutes)
}

pub view LateNotices(morning: Morning) {
  for setup in late_setups(morning) key setup.segment.id {
    time_left = setup.window.until - minute_now(morning)
    <li class="notice" data-tone="warning">
      <strong>"{setup.segment.title} may not be ready"</strong>
      <p>"It's on in {time_left} min, and {work_left(setup)} min of its jobs aren't ticked."</p>
    </li>
  }
}

pub view RewriteNotice(published: Morning, trial: Morning) {
  if gone_out(published) != gone_out(trial) {
    <li class="notice" data-tone="warning">
      <strong>"This changes what has gone out"</strong>
      <p>"By the clock, that part of the show has already started."</p>
    </li>
  }
}

fn gone_out(morning: Morning) -> List<Text> {
  morning.setups.filter(it => it.airtime.from <= minute_now(morning)).map(it => it.segment.id)
}
