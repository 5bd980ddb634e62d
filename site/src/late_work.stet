// Notices of unticked work that the show is catching up with. They follow the clock.
import ../../share/cues
import ../../share/plan { Setup }
import ../../share/stage_jobs { Job }
import ./morning { Morning }
import ./notice { Notice }
import ./wording { not_ticked }

// This has one notice if the segment on air has unticked jobs, and otherwise none.
pub fn unticked_on_air(morning: Morning) -> List<Notice> {
  setup = morning.on_camera() else return []
  jobs = unticked(setup)
  if jobs.is_empty() { return [] }
  heading: Text = "{setup.segment.title} is on air"
  [Notice { id: "on air", tone: :danger, heading, text: not_ticked(jobs) }]
}

// For each setup with more unticked work than time left, whether or not it fits its window.
pub fn may_not_be_ready(morning: Morning) -> List<Notice> {
  (now, clock) = (morning.minute_now(), morning.device_minute())
  morning.setups.filter_map(setup => {
    time_left = setup.window.until - now
    is_to_come = time_left > 0 or cues.is_on_any_moment(morning.order, setup.segment.id, clock)
    if not is_to_come { return none }
    work_left = unticked(setup).sum(job => job.details.minutes)
    if work_left <= time_left { return none }
    when: Text = if time_left > 0 { "in {time_left} min" } else { "any moment" }
    some(Notice {
      id: "late {setup.segment.id}",
      tone: :warning,
      heading: "{setup.segment.title} may not be ready",
      text: "It's on {when}, and {work_left} min of its jobs aren't ticked.",
    })
  })
}

fn unticked(setup: Setup) -> List<Job> {
  setup.jobs.filter(it => not it.job.is_done()).map(it => it.job)
}
