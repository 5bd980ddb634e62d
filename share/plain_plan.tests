// A slow plan that goes minute by minute. It's written from SPEC.md and NOTES.md, and calls none of
// the planning code, so that one slip can't change both.
import ./plan { Setup, TimedJob, Timing }
import ./running_order { Segment }
import ./show { Show }
import ./spans { Span }
import ./stage_jobs { Job }

pub fn plain_plan(show: Show, jobs: [Job], present: Int) -> List<Setup> {
  presses = show.calling.presses
  crew_call = Int(show.details.crew_call.hour) * 60 + show.details.crew_call.minute
  var clock = Int(show.details.on_air.hour) * 60 + show.details.on_air.minute
  if not presses.is_empty() { clock = presses[0] }

  // The segments that the cameras left at each minute. One that lasted no time still closes a
  // window.
  var left = Map<Int, List<Segment>>(), busy = Set<(Text, Int)>(), found = List<Setup>()
  for segment in show.segments {
    if segment.is_standby { continue }
    var opens = clock
    while opens > crew_call and last_in_area(left, opens, segment) is none { opens -= 1 }

    var end = clock + segment.minutes
    if found.size + 1 < presses.size { end = presses[found.size + 1] }
    while found.size + 1 == presses.size and end < present { end += 1 }

    window = Span { from: opens, until: clock }
    found.push(Setup {
      segment,
      airtime: Span { from: clock, until: end },
      window,
      previous: last_in_area(left, opens, segment),
      jobs: plain_times(jobs.filter(job => job.segment_id == segment.id), window, edit busy),
    })

    left.get_or_insert(end, []).push(segment)
    clock = end
  }

  found
}

fn last_in_area(left: Map<Int, List<Segment>>, minute: Int, segment: Segment) -> Segment? {
  if segment.area_id is none { return none }
  (try left.get(minute)).last_where(it => it.area_id == segment.area_id)
}

// `busy` has each minute in which a stagehand has a job.
fn plain_times(jobs: [Job], window: Span, edit busy: Set<(Text, Int)>) -> List<TimedJob> {
  var kept = jobs.size
  while total(jobs[..kept]) > window.until - window.from { kept -= 1 }

  var timed = List<TimedJob>(), ready = window.from
  for i, job in jobs[..kept] {
    (hand, length) = (job.details.stagehand_id, job.details.minutes)
    var timing = Timing.clash
    for start in ready..=window.until - total(jobs[i..kept]) {
      minutes = List.filled_by(length, n => start + n)
      if minutes.any(minute => busy.has((hand, minute))) { continue }
      for minute in minutes { busy.add((hand, minute)) }
      timing = :planned(Span { from: start, until: start + length })
      ready = start
      break
    }

    ready += length
    timed.push(TimedJob { job, timing })
  }

  timed + jobs[kept..].map(job => TimedJob { job, timing: :squeezed_out })
}

fn total(jobs: [Job]) -> Int { jobs.sum(job => job.details.minutes) }
