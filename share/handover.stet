// What it does to give one person's jobs in a show to another.
import ./stage_jobs { Job }

// Finished work stays with whoever did it.
fn moves(job: Job, giver_id: Str) -> Bool {
  job.details.stagehand_id == giver_id and not job.is_done()
}

// The floor manager confirms this list. It's in the order of the ids, so that "Do it earlier"
// doesn't put it out of date.
pub fn jobs_to_move(jobs: [Job], giver_id: Str) -> List<Job> {
  jobs.filter(job => moves(job, giver_id)).sorted_by(job => job.id[..])
}
