// One stagehand's jobs, in the order to do them.
import ./plan { Setup, TimedJob }
import ./running_order { RunningOrder, Segment }
import ./show { Show }
import ./spans { Span }
import ./stage_jobs { Job }

// A job with no time of its own has its `turn` when the job before it in its setup ends.
pub data ListedJob { timed: TimedJob, segment: Segment, window: Span, turn: Int }

pub fn for_stagehand(setups: [Setup], stagehand_id: Str) -> List<ListedJob> {
  // It has each of their jobs once, even one that has no time, and nobody else's.
  claim is_permutation(result.map(it => it.timed), jobs_for(setups, stagehand_id))

  // Each is shown with its own segment and window.
  claim every it in result {
    any setup in setups {
      setup.jobs.has(it.timed) and it.segment == setup.segment and it.window == setup.window
    }
  }

  claim every i in 1..result.size { result[i - 1].turn <= result[i].turn }

  // Someone who works down their list never comes to a job that should have started earlier.
  claim every j in 0..result.size {
    every i in 0..j {
      if result[i].timed.timing is :planned(first) and result[j].timed.timing is :planned(second) {
        first.from <= second.from
      }
    }
  }

  var listed = List<ListedJob>()
  for at, setup in setups {
    invariant starts_on_time(listed)
    invariant listed.map(it => it.timed) == jobs_for(setups[..at], stagehand_id)

    var last_end = setup.window.from
    for timed in setup.jobs {
      var turn = last_end
      if timed.timing is :planned(slot) { (turn, last_end) = (slot.from, slot.until) }
      if timed.job.details.stagehand_id == stagehand_id {
        listed.push(ListedJob { timed, segment: setup.segment, window: setup.window, turn })
      }
    }
  }

  listed.sort_by(it => it.turn)
  prove starts_on_time(listed)
  listed
}

spec fn jobs_for(setups: [Setup], stagehand_id: Str) -> [TimedJob] {
  setups.flat_map(setup => setup.jobs.filter(it => it.job.details.stagehand_id == stagehand_id))
}

spec fn starts_on_time(listed: [ListedJob]) -> Bool {
  every it in listed {
    if it.timed.timing is :planned(slot) { it.turn == slot.from }
  }
}

// From a saved show to a stagehand's list, no job is lost, repeated or given to the wrong person.
// `order` may have any times, so this covers `Show.order_at`.
pub proof fn lists_each_job_once(
  show: Show,
  order: RunningOrder,
  jobs: [Job],
  stagehand_id: Str,
  job: Job,
) {
  require order.segments == show.running_order().segments
  require show.segments.count(it => it.id == job.segment_id) <= 1

  spec setups = plan.setups(order, jobs)
  spec is_theirs = job.details.stagehand_id == stagehand_id
  spec goes_out = any it in show.segments { it.id == job.segment_id and not it.is_standby }
  claim for_stagehand(setups, stagehand_id).count(it => it.timed.job == job)
    == if is_theirs and goes_out { jobs.count_of(job) } else { 0 }

  spec segments = order.segments
  spec listed = for_stagehand(setups, stagehand_id)
  prove segments.count(it => it.id == job.segment_id) == if goes_out { 1 } else { 0 }
  counts_so_far(setups, segments, jobs, stagehand_id, job, setups.size)
  prove listed.count(it => it.timed.job == job)
    == listed.map(it => it.timed).count(it => it.job == job)
}

// The same, for the first `n` setups.
proof fn counts_so_far(
  setups: [Setup],
  segments: [Segment],
  jobs: [Job],
  stagehand_id: Str,
  job: Job,
  n: Size,
) {
  require n <= setups.size and setups.size == segments.size
  require every i in 0..setups.size {
    setups[i].jobs.map(it => it.job) == jobs.filter(it => it.segment_id == segments[i].id)
  }

  spec airings = segments[..n].count(it => it.id == job.segment_id)
  spec is_theirs = job.details.stagehand_id == stagehand_id

  require airings <= 1

  claim jobs_for(setups[..n], stagehand_id).count(it => it.job == job)
    == if is_theirs and airings == 1 { jobs.count_of(job) } else { 0 }

  if n > 0 {
    counts_so_far(setups, segments, jobs, stagehand_id, job, n - 1)
    spec last = setups[n - 1].jobs
    prove last.count(it => it.job == job) == last.map(it => it.job).count_of(job)
  }
}
