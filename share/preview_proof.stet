// What the preview's claims mean, and what follows from them. None of this is built.
part of preview

spec fn earlier(old_plan: [Setup], setup: Setup) -> Setup? {
  old_plan.first_where(it => it.segment.id == setup.segment.id)
}

// `was` is none if the segment was on standby.
spec fn Effect.is_true_of(self, was: Setup?, now: Setup) -> Bool {
  was_short = if was is some(setup) { shortfall(setup) } else { 0 }
  @segment == now.segment
    and @needs == now.jobs.sum(it => it.job.details.minutes)
    and @has == now.window.until - now.window.from
    and (if was is some(setup) {
      @had is some(had) and had == setup.window.until - setup.window.from
    } else {
      @had is none
    })
    and @squeezed_out == now.jobs
      .filter(it => it.timing is :squeezed_out)
      .map(it => AffectedJob { id: it.job.id, details: it.job.details })
    and match @outcome {
      :squeezed => shortfall(now) > 0 and shortfall(now) > was_short
      :still_short => 0 < shortfall(now) <= was_short
      :rescued => shortfall(now) <= 0 < was_short
    }
}

spec fn shortfall(setup: Setup) -> Int {
  setup.jobs.sum(it => it.job.details.minutes) - (setup.window.until - setup.window.from)
}

spec fn AffectedJob.is_for(self, job: Job) -> Bool { @id == job.id and @details == job.details }

// A job that's done needs no gap.
pub spec fn has_clash(setups: [Setup], affected: AffectedJob) -> Bool {
  any setup in setups {
    any it in setup.jobs {
      it.timing is :clash and it.job.tick is none and affected.is_for(it.job)
    }
  }
}

// Nobody is asked to check work for a segment that's on standby, since it has no setup.
spec fn is_to_check(show: Show, setups: [Setup], affected: AffectedJob) -> Bool {
  any setup in setups {
    any it in setup.jobs { show.needs_check(it.job) and affected.is_for(it.job) }
  }
}

spec fn times_in(setups: [Setup], job_id: Str) -> Int {
  setups.sum(setup => setup.jobs.count(it => it.job.id == job_id))
}

// Given each job and each segment once, a preview names a job to check once, and a clash too.
pub proof fn names_no_job_twice(
  before: Show,
  after: Show,
  jobs: [Job],
  minute: ClockMinute,
  job: Job,
) {
  require jobs.filter(it => it.id == job.id) == [job]
  require after.segments.count(it => it.id == job.segment_id) <= 1

  claim if Preview(before, after, jobs, minute) returns preview {
    preview.to_check_again.count(it => it.id == job.id) <= 1
      and preview.new_clashes.count(it => it.id == job.id) <= 1
  }

  spec setups = plan.setups(after.order_at(minute), jobs)
  spec segments = after.order_at(minute).segments
  prove segments.count(it => it.id == job.segment_id) <= 1
  times_so_far(setups, segments, jobs, job, setups.size)
}

// In the first `n` setups, a job comes up no more often than its segment does.
proof fn times_so_far(setups: [Setup], segments: [Segment], jobs: [Job], job: Job, n: Size) {
  require n <= setups.size and setups.size == segments.size
  require jobs.filter(it => it.id == job.id) == [job]
  require every i in 0..setups.size {
    setups[i].jobs.map(it => it.job) == jobs.filter(it => it.segment_id == segments[i].id)
  }

  claim times_in(setups[..n], job.id) <= segments[..n].count(it => it.id == job.segment_id)

  if n > 0 {
    times_so_far(setups, segments, jobs, job, n - 1)
    spec last = setups[n - 1].jobs
    prove last.count(it => it.job.id == job.id)
      == last.map(it => it.job).count(it => it.id == job.id)
  }
}

// The producer is never told that no setup gets squeezed out when a job would lose its place. The
// job is at `at` in a setup that goes from place `from` in the show to place `to`.
pub proof fn warns_of_each_lost_job(
  before: Show,
  after: Show,
  jobs: [Job],
  minute: ClockMinute,
  old_order: RunningOrder,
  new_order: RunningOrder,
  from: Size,
  to: Size,
  at: Size,
) {
  require before.order_at(minute) returns _ and before.order_at(minute) == old_order
  require after.order_at(minute) returns _ and after.order_at(minute) == new_order

  spec old_plan = plan.setups(old_order, jobs)
  spec new_plan = plan.setups(new_order, jobs)

  require from < old_plan.size and to < new_plan.size

  spec was = old_plan[from]
  spec now = new_plan[to]

  require earlier(old_plan, now) == was and at < now.jobs.size and at < was.jobs.size
  require now.jobs[at].timing is :squeezed_out and was.jobs[at].timing is not :squeezed_out

  claim if Preview(before, after, jobs, minute) returns preview {
    any effect in preview.effects {
      effect.outcome is :squeezed
        and any lost in effect.squeezed_out { lost.is_for(now.jobs[at].job) }
    }
  }

  prove now.jobs.map(it => it.job)
    == jobs.filter(job => job.segment_id == new_order.segments[to].id)
  prove old_order.segments[from].id == new_order.segments[to].id
  prove was.jobs.map(it => it.job) == now.jobs.map(it => it.job)
  prove was.jobs[..at + 1].sum(it => it.job.details.minutes)
    == now.jobs[..at + 1].sum(it => it.job.details.minutes)
  prove now.window.minutes() < was.window.minutes()
  prove shortfall(now) > 0 and shortfall(now) > shortfall(was)
  prove if Preview(before, after, jobs, minute) returns preview {
    any it in preview.effects { it.is_true_of(was, now) }
  }

  prove every effect: Effect {
    if effect.is_true_of(was, now) {
      effect.outcome is :squeezed
        and any lost in effect.squeezed_out { lost.is_for(now.jobs[at].job) }
    }
  }
}
