// What a reshuffle would do to the setups. The producer decides by this, so the server works it out
// again, and publishes nothing if it gets a different answer.
import ./episode { Show }
import ./plan { Setup, Timing }
import ./running_order { Segment }
import ./stage_jobs { Job, JobDetails }

pub type Outcome =
  | squeezed     // It no longer fits, or is shorter of time than it was.
  | still_short  // It didn't fit before either, and is no worse.
  | rescued

// This has no tick, so that the crew's ticks don't keep putting a preview out of date.
pub data AffectedJob { key id: Text, details: JobDetails }

fn AffectedJob.new(job: Job) -> AffectedJob { AffectedJob { id: job.id, details: job.details } }

// `had` is none for a segment that was on standby.
pub data Effect {
  segment: Segment,
  outcome: Outcome,
  needs: Int,
  had: Int?,
  has: Int,
  squeezed_out: List<AffectedJob>,
}

pub data Preview {
  before: Show,
  after: Show,
  effects: List<Effect>,
  new_clashes: List<AffectedJob>,
  to_check_again: List<AffectedJob>,
}

pub fn Preview.new(before: Show, after: Show, jobs: [Job]) -> Preview {
  // Every setup that wouldn't fit is in the preview.
  claim every setup in plan.setups(after.running_order(), jobs) {
    setup.fits()
      or any it in result.effects { it.segment == setup.segment and it.outcome != :rescued }
  }

  was = plan.setups(before.running_order(), jobs)
  now = plan.setups(after.running_order(), jobs)
  old_clashes = was.flat_map(setup => jobs_timed(setup, :clash))
  Preview {
    before,
    after,
    effects: now.filter_map(
      setup => effect(was.first_where(it => it.segment.id == setup.segment.id), setup)
    ),
    new_clashes: now
      .flat_map(setup => jobs_timed(setup, :clash))
      .filter(it => not old_clashes.has(it)),
    to_check_again: jobs
      .filter(job => after.may_have_undone(job) and not before.may_have_undone(job))
      .map(job => AffectedJob(job)),
  }
}

pub fn Preview.with_outcome(self, outcome: Outcome) -> List<Effect> {
  @effects.filter(it => it.outcome == outcome)
}

fn effect(was: read Setup?, now: Setup) -> Effect? {
  // The producer hears of every setup that stops fitting, and is never told that of one that fits.
  claim if was?.fits() != false { (result?.outcome == :squeezed) == not now.fits() }
  claim (result?.outcome is some(:squeezed | :still_short)) == not now.fits()

  was_short = was?.minutes_short() else 0
  if now.fits() and was_short == 0 { return none }
  Effect {
    segment: now.segment,
    outcome: if now.fits() {
      :rescued
    } else if now.minutes_short() > was_short {
      :squeezed
    } else {
      :still_short
    },
    needs: now.minutes(),
    had: was?.window.minutes(),
    has: now.window.minutes(),
    squeezed_out: jobs_timed(now, :squeezed_out),
  }
}

fn jobs_timed(setup: Setup, timing: Timing) -> List<AffectedJob> {
  setup.jobs.filter(it => it.timing == timing).map(it => AffectedJob(it.job))
}
