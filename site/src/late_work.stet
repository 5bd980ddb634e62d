// Warnings of work that the show is catching up with.
import ../../share/cues
import ../../share/plan { Setup, TimedJob }
import ./morning { Morning }
import ./wording { quoted_titles }

// Those with more unticked work than time left, whether or not they fit their windows.
pub fn late_setups(morning: Morning) -> List<Setup> {
  now = morning.minute_now()
  morning.setups.filter(setup => {
    time_left = setup.window.until - now
    is_to_come = time_left > 0
      or cues.is_on_any_moment(morning.order, setup.segment.id, morning.device_minute())
    is_to_come and time_left < work_left(setup)
  })
}

fn work_left(setup: Setup) -> Int {
  setup.jobs.filter(it => not it.job.is_done()).sum(it => it.job.details.minutes)
}

pub view LateNotices(morning: Morning) {
  for setup in late_setups(morning) key setup.segment.id {
    time_left = setup.window.until - morning.minute_now()
    when: Text = if time_left > 0 { "in {time_left} min" } else { "any moment" }
    <li class="notice" data-tone="warning">
      <strong>"{setup.segment.title} may not be ready"</strong>
      <p>"It's on {when}, and {work_left(setup)} min of its jobs aren't ticked."</p>
    </li>
  }
}

pub fn unticked_on_air(morning: Morning) -> List<TimedJob> {
  setup = morning.on_camera() else return []
  setup.jobs.filter(it => not it.job.is_done())
}

pub view UntickedNotice(morning: Morning) {
  live unticked = unticked_on_air(morning)

  if not @unticked.is_empty() and morning.on_camera() is some(setup) {
    <li class="notice" data-tone="danger">
      <strong>"{setup.segment.title} is on air"</strong>
      <p>{not_ticked(@unticked)}</p>
    </li>
  }
}

pub fn not_ticked(jobs: [TimedJob]) -> Text {
  titles = quoted_titles(jobs.map(it => it.job.details.title))
  "{titles} {if jobs.size == 1 { "isn't" } else { "aren't" }} ticked."
}
