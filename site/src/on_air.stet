// What the presses and the clock add while a show is going out. These only advise, and the server
// refuses nothing by them.
import locale
import ../../share/cues { ReasonToAsk }
import ../../share/job_list { ListedJob }
import ../../share/plan { Setup, TimedJob }
import ../../share/spans { ClockMinute, clock }
import ../../src/shows { Board }
import ../../src/state { OnAir }
import ./connection
import ./morning { Morning }
import ./wall_clock

fn device_minute(morning: Morning) -> ClockMinute {
  wall_clock.minute_on(morning.board.show.details.date)
}

pub fn minute_now(morning: Morning) -> Int { cues.present(morning.order, device_minute(morning)) }

pub fn is_under_way(morning: Morning) -> Bool {
  cues.is_under_way(morning.order, device_minute(morning))
}

fn on_camera(morning: Morning) -> Setup? {
  cues.on_camera(morning.order, morning.setups, device_minute(morning))
}

pub view OnAirSign(morning: Morning) {
  if on_camera(morning) is some(setup) {
    <p class="on-air">
      <b>"On air"</b>
      <span>
        <strong>{morning.area(setup.segment).name}</strong>
        " · {setup.segment.title}, until {clock(setup.airtime.until)}"
      </span>
      if morning.board.show.is_called() {
        <Drift morning={morning}/>
      } else {
        <strong class="drift badge">"by the clock"</strong>
      }
    </p>
  } else if morning.board.show.has_ended() {
    <p class="on-air has-ended">
      <b>"Off air"</b>
      <span>"Ended at {clock(morning.order.broadcast().until)}"</span>
      <Drift morning={morning}/>
    </p>
  }
}

view Drift(morning: Morning) {
  live over = morning.order.broadcast().until - morning.board.show.calling.planned_end

  if @over == 0 {
    <strong class="drift badge success">"On time"</strong>
  } else if @over > 0 {
    <strong class="drift badge danger">"{@over} min over"</strong>
  } else {
    <strong class="drift badge warning">"{-@over} min under"</strong>
  }
}

// A show that isn't under way has nobody in the studio to warn.
pub fn other_on_air(morning: Morning) -> OnAir? {
  if is_under_way(morning) { morning.board.other_on_air } else { none }
}

pub view OtherShowNotice(morning: Morning) {
  other = other_on_air(morning) else return

  <p class="alert danger other-on-air" role="status">
    <span><a href="/shows/{other.id}">{other.title}</a>" is on air in the studio."</span>
  </p>
}

fn reason_to_ask(board: Board) -> ReasonToAsk? {
  if connection.is_lost { return :no_connection }
  if board.overlaps.is_empty() and board.other_on_air is none { none } else { :shows_overlap }
}

// Tells a stagehand whether they can get on with a job.
pub view AreaCue(item: ListedJob, morning: Morning) {
  live cue = cues.cue(
    morning.order,
    morning.setups,
    item,
    device_minute(morning),
    reason_to_ask(morning.board),
  )

  given = @cue else return

  match given {
    :keep_out => <span class="cue status danger">"On camera: keep out"</span>
    :on_next => <span class="cue status warning">"On next, any moment"</span>
    :no_window => <span class="cue status warning">"It has no window"</span>
    :opens_in(minutes) => <span class="cue status">"Window opens in {minutes} min"</span>
    :ask(:no_connection) => <span class="cue status warning">
      "No connection: ask before going in"
    </span>
    :ask(:shows_overlap) => <span class="cue status warning">
      "Shows overlap: ask before going in"
    </span>
    :clear_for(minutes) => <span class="cue status success">"Clear for {minutes} more min"</span>
    :closed => <span class="cue status warning">"Its window has closed"</span>
  }
}

// Those with more unticked work than time left, whether or not they fit their windows.
pub fn late_setups(morning: Morning) -> List<Setup> {
  now = minute_now(morning)
  morning.setups.filter(setup => {
    time_left = setup.window.until - now
    is_to_come = time_left > 0
      or cues.is_on_any_moment(morning.order, setup.segment.id, device_minute(morning))
    is_to_come and time_left < work_left(setup)
  })
}

fn work_left(setup: Setup) -> Int {
  setup.jobs.filter(it => not it.job.is_done()).sum(it => it.job.details.minutes)
}

pub view LateNotices(morning: Morning) {
  for setup in late_setups(morning) key setup.segment.id {
    time_left = setup.window.until - minute_now(morning)
    when: Text = if time_left > 0 { "in {time_left} min" } else { "any moment" }
    <li class="notice" data-tone="warning">
      <strong>"{setup.segment.title} may not be ready"</strong>
      <p>"It's on {when}, and {work_left(setup)} min of its jobs aren't ticked."</p>
    </li>
  }
}

pub fn unticked_on_air(morning: Morning) -> List<TimedJob> {
  setup = on_camera(morning) else return []
  setup.jobs.filter(it => not it.job.is_done())
}

pub view UntickedNotice(morning: Morning) {
  live unticked = unticked_on_air(morning)

  if not @unticked.is_empty() and on_camera(morning) is some(setup) {
    <li class="notice" data-tone="danger">
      <strong>"{setup.segment.title} is on air"</strong>
      <p>{not_ticked(@unticked)}</p>
    </li>
  }
}

pub fn not_ticked(jobs: [TimedJob]) -> Text {
  "{quoted_titles(jobs)} {if jobs.size == 1 { "isn't" } else { "aren't" }} ticked."
}

pub fn quoted_titles(jobs: [TimedJob]) -> Text {
  locale.list(jobs.map(it => "“{it.job.details.title}”"))
}

// In a called show the presses say what has gone out, and a trial that changes it is refused.
pub view RewriteNotice(published: Morning, trial: Morning) {
  if not published.board.show.is_called() and gone_out(published) != gone_out(trial) {
    <li class="notice" data-tone="warning">
      <strong>"This changes what has gone out"</strong>
      <p>"By the clock, that part of the show has already started."</p>
    </li>
  }
}

fn gone_out(morning: Morning) -> List<Text> {
  morning.setups.filter(it => it.airtime.from <= minute_now(morning)).map(it => it.segment.id)
}
