// What a reshuffle would do to the setups. The producer decides by this, so the server works it out
// again, and publishes nothing if it gets a different answer.
part preview_proof

import ./plan { Setup, TimedJob }
import ./running_order { RunningOrder, Segment }
import ./show { Show }
import ./spans { ClockMinute }
import ./stage_jobs { Job, JobDetails }

pub type Outcome =
  | squeezed     // It no longer fits, or is shorter of time than it was.
  | still_short  // It didn't fit before either, and is no worse.
  | rescued

// This has no tick, so that the crew's ticks don't keep putting a preview out of date.
pub data AffectedJob { key id: Text, details: JobDetails }

fn AffectedJob.new(job: Job) -> AffectedJob { AffectedJob { id: job.id, details: job.details } }

// `had` is none for a segment that was on standby.
pub data Effect {
  segment: Segment,
  outcome: Outcome,
  needs: Int,
  had: Int?,
  has: Int,
  squeezed_out: List<AffectedJob>,
}

pub data Preview {
  before: Show,
  after: Show,
  effects: List<Effect>,
  new_clashes: List<AffectedJob>,
  to_check_again: List<AffectedJob>,
}

// `minute` only matters while a segment is overrunning.
pub fn Preview.new(before: Show, after: Show, jobs: [Job], minute: ClockMinute) -> Preview {
  spec old_plan = plan.setups(before.order_at(minute), jobs)
  spec new_plan = plan.setups(after.order_at(minute), jobs)
  claim result.before == before and result.after == after

  // Every setup that wouldn't fit is in the preview.
  claim every setup in new_plan {
    setup.fits()
      or any it in result.effects { it.segment == setup.segment and it.outcome != :rescued }
  }

  // Each effect is true of a setup, so none that fits is called squeezed, or short.
  claim every it in result.effects {
    any setup in new_plan { it.is_true_of(earlier(old_plan, setup), setup) }
  }

  // Nothing is left out, unless it fits and did before.
  claim every setup in new_plan {
    (setup.fits() and earlier(old_plan, setup)?.fits() != false)
      or any it in result.effects { it.is_true_of(earlier(old_plan, setup), setup) }
  }

  // It warns of just the clashes, and the jobs to check, that are new to the crew.
  claim every it: AffectedJob {
    result.new_clashes.has(it) == (has_clash(new_plan, it) and not has_clash(old_plan, it))
  }

  claim every it: AffectedJob {
    result.to_check_again.has(it)
      == (is_to_check(after, new_plan, it) and not is_to_check(before, old_plan, it))
  }

  // It names no job more often than the plan has it, which `names_no_job_twice` shows is once.
  claim every id: Text {
    result.new_clashes.count(it => it.id == id) <= times_in(new_plan, id)
  }

  claim every id: Text {
    result.to_check_again.count(it => it.id == id) <= times_in(new_plan, id)
  }

  was = plan.setups(before.order_at(minute), jobs)
  now = plan.setups(after.order_at(minute), jobs)
  Preview {
    before,
    after,
    effects: now.filter_map(
      setup => effect(was.first_where(it => it.segment.id == setup.segment.id), setup)
    ),
    new_clashes: without(clashes(now), clashes(was)),
    to_check_again: without(jobs_to_check(after, now), jobs_to_check(before, was)),
  }
}

pub fn Preview.with_outcome(self, outcome: Outcome) -> List<Effect> {
  claim every it: Effect {
    result.has(it) == (@effects.has(it) and it.outcome == outcome)
  }

  @effects.filter(it => it.outcome == outcome)
}

fn effect(was: read Setup?, now: Setup) -> Effect? {
  claim if result is some(it) {
    it.is_true_of(was, now)
  } else {
    now.fits() and was?.fits() != false
  }

  // The producer hears of every setup that stops fitting, and is never told that of one that fits.
  claim if was?.fits() != false { (result?.outcome == :squeezed) == not now.fits() }
  claim (result?.outcome is some(:squeezed | :still_short)) == not now.fits()

  was_short = was?.minutes_short() else 0
  if now.fits() and was_short == 0 { return none }
  Effect {
    segment: now.segment,
    outcome: if now.fits() {
      :rescued
    } else if now.minutes_short() > was_short {
      :squeezed
    } else {
      :still_short
    },
    needs: now.minutes(),
    had: was?.window.minutes(),
    has: now.window.minutes(),
    squeezed_out: jobs_where(now, it => it.timing is :squeezed_out),
  }
}

pub fn clashes(setups: [Setup]) -> List<AffectedJob> {
  claim every it: AffectedJob { result.has(it) == has_clash(setups, it) }
  claim every id: Text { result.count(it => it.id == id) <= times_in(setups, id) }

  setups.flat_map(setup => jobs_where(setup, it => it.timing is :clash and not it.job.is_done()))
}

fn jobs_to_check(show: Show, setups: [Setup]) -> List<AffectedJob> {
  claim every it: AffectedJob { result.has(it) == is_to_check(show, setups, it) }
  claim every id: Text { result.count(it => it.id == id) <= times_in(setups, id) }

  setups.flat_map(setup => jobs_where(setup, it => show.needs_check(it.job)))
}

fn without(jobs: [AffectedJob], known: [AffectedJob]) -> List<AffectedJob> {
  claim every it: AffectedJob { result.has(it) == (jobs.has(it) and not known.has(it)) }
  claim every id: Text {
    result.count(it => it.id == id) <= jobs.count(it => it.id == id)
  }

  jobs.filter(it => not known.has(it))
}

fn jobs_where(setup: Setup, is_wanted: fn(TimedJob) -> Bool) -> List<AffectedJob> {
  setup.jobs.filter(is_wanted).map(it => AffectedJob(it.job))
}
