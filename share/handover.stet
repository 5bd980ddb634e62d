// What it does to give one person's jobs in a show to another.
import ./plan
import ./preview { AffectedJob }
import ./running_order { RunningOrder }
import ./stage_jobs { Job, JobDetails }

// Finished work stays with whoever did it.
fn moves(job: Job, giver_id: Str) -> Bool {
  job.details.stagehand_id == giver_id and not job.is_done()
}

// The floor manager confirms this list. It's in the order of the ids, so that "Do it earlier"
// doesn't put it out of date.
pub fn jobs_to_move(jobs: [Job], giver_id: Str) -> List<Job> {
  claim is_permutation(
    result,
    jobs.filter(job => job.details.stagehand_id == giver_id and job.tick is none),
  )

  jobs.filter(job => moves(job, giver_id)).sorted_by(job => job.id[..])
}

// The jobs as a handover would leave them.
pub fn apply(jobs: [Job], giver_id: Str, taker_id: Str) -> List<Job> {
  jobs.map(job => if moves(job, giver_id) {
    Job { ..job, details: JobDetails { ..job.details, stagehand_id: taker_id } }
  } else {
    copy job
  })
}

// This goes by ids, since a job that clashes already isn't news for being someone else's.
pub fn new_clashes(order: RunningOrder, before: [Job], after: [Job]) -> List<AffectedJob> {
  spec old_plan = plan.setups(order, before)
  spec new_plan = plan.setups(order, after)
  claim every it: AffectedJob {
    result.has(it)
      == (preview.has_clash(new_plan, it)
        and not any was: AffectedJob { was.id == it.id and preview.has_clash(old_plan, was) })
  }

  known = preview.clashes(plan.setups(order, before))
  prove every was in known { preview.has_clash(old_plan, was) }
  preview.clashes(plan.setups(order, after)).filter(job => not known.any(it => it.id == job.id))
}
