// The floor manager plans jobs, and stagehands tick theirs off.
import calls { Edit, Seen }
import server/backend { Tx, User }
import ../share/handover
import ../share/roles
import ../share/stage_jobs { Briefing, Job, JobDetails }
import ./state { Crew, SavedJob, SavedTick, State }

// Far more than a crew could do in a morning. It bounds the work of planning a show.
const max_jobs = 500

// A new job goes at the end of its setup.
export mutation add(
  edit db: State,
  edit tx: Tx,
  show_id: Text,
  segment_id: Text,
  details: JobDetails,
) -> Text {
  crew = state.permit(tx, :plan_jobs)
  if not db.show(crew, show_id).has_segment(segment_id) {
    fail calls.invalid("The producer has deleted that segment.")
  }

  check_stagehand(tx, details.stagehand_id)
  check_job_count(db.jobs_of(crew, show_id).size + 1)
  append(edit db, edit tx, show_id, segment_id, details)
}

fn append(edit db: State, edit tx: Tx, show_id: Str, segment_id: Str, details: JobDetails) -> Text {
  id = tx.new_id()
  db.add_job(show_id, id, SavedJob { segment_id, details, sort_key: id })
  id
}

// The jobs of the show that this one is a copy of, for the segments that have none here yet.
fn repeatable(db: State, crew: Crew, show_id: Str) -> List<Job> {
  show = db.show(crew, show_id)
  original_id = show.copy_of else return []
  planned = Set.of(db.jobs_of(crew, show_id).map(job => job.segment_id))
  db.jobs_of(crew, original_id)
    .filter(job => show.has_segment(job.segment_id) and not planned.has(job.segment_id))
}

export query count_repeatable(user: User, db: State, show_id: Text) -> Int {
  repeatable(db, state.viewer(user), show_id).size
}

// A job whose stagehand has left is repeated too, so that it's flagged and not forgotten.
export mutation repeat(edit db: State, edit tx: Tx, show_id: Text) {
  crew = state.permit(tx, :plan_jobs)
  earlier = repeatable(db, crew, show_id)
  check_job_count(db.jobs_of(crew, show_id).size + earlier.size)
  for job in earlier {
    _ = append(edit db, edit tx, show_id, job.segment_id, job.details)
  }
}

export mutation update(
  edit db: State,
  edit tx: Tx,
  show_id: Text,
  id: Text,
  change: Edit<JobDetails>,
) -> JobDetails {
  job = db.job_to_replan(tx, show_id, id)
  details = change.over(job.details)
  check_stagehand(tx, details.stagehand_id)
  db.put_job(show_id, id, SavedJob { ..job, details })
  details
}

export mutation delete(
  edit db: State,
  edit tx: Tx,
  show_id: Text,
  id: Text,
  seen: Seen<JobDetails>,
) {
  seen.check_unchanged(db.job_to_replan(tx, show_id, id).details)
  db.remove_job(show_id, id)
}

// Moves a job to just ahead of another in its setup, unless it's already ahead. The two may not be
// neighbors any more, so it passes the jobs in between one at a time.
export mutation put_ahead(edit db: State, edit tx: Tx, show_id: Text, id: Text, other_id: Text) {
  crew = state.permit(tx, :plan_jobs)
  (job, other) = (db.job(crew, show_id, id), db.job(crew, show_id, other_id))
  if job.segment_id != other.segment_id {
    fail calls.invalid("Those jobs are for different segments.")
  }

  for it in reverse db.jobs_of(crew, show_id) {
    if it.segment_id != job.segment_id { continue }
    (moving, passed) = (db.job(crew, show_id, id), db.job(crew, show_id, it.id))
    if other.sort_key <= passed.sort_key < moving.sort_key {
      db.put_job(show_id, id, SavedJob { ..moving, sort_key: passed.sort_key })
      db.put_job(show_id, it.id, SavedJob { ..passed, sort_key: moving.sort_key })
    }
  }
}

// Gives the taker all of the giver's unfinished jobs in this show. `seen` is those that the dialog
// showed. The giver needn't be a stagehand any more, or even have an account.
export mutation hand_over(
  edit db: State,
  edit tx: Tx,
  show_id: Text,
  giver_id: Text,
  taker_id: Text,
  seen: Seen<List<Job>>,
) {
  claim if succeeds {
    roles.with_rank(tx.role) is :floor_manager and taker_id != giver_id
  }

  // The jobs that were shown become the taker's, and nothing else about them changes.
  claim every it in seen.value {
    if succeeds {
      (old db).saved_job(show_id, it.id) is some(was)
        and was.details == it.details
        and db.saved_job(show_id, it.id)
          == SavedJob { ..was, details: JobDetails { ..was.details, stagehand_id: taker_id } }
    }
  }

  // No other job changes, comes or goes, in any show.
  claim every other_show_id: Text {
    every id: Text {
      (other_show_id == show_id and seen.value.any(it => it.id == id))
        or db.saved_job(other_show_id, id) == (old db).saved_job(other_show_id, id)
    }
  }

  // No work is left waiting for someone who isn't coming, and nobody else loses theirs.
  claim every id: Text {
    if succeeds and db.saved_job(show_id, id) is some(job) {
      job.details.stagehand_id != giver_id or job.tick is not none
    }
  }

  claim every it in seen.value {
    if succeeds { it.details.stagehand_id == giver_id }
  }

  crew = state.permit(tx, :plan_jobs)
  _ = db.show(crew, show_id)
  if taker_id == giver_id { fail calls.invalid("Choose someone else to take the jobs.") }
  check_stagehand(tx, taker_id)
  moving = handover.jobs_to_move(db.jobs_of(crew, show_id), giver_id)
  seen.check_unchanged(
    moving,
    message: "Those jobs have changed, so none was handed over. Check them, then confirm again.",
  )
  for it in moving {
    var job = db.job(crew, show_id, it.id)
    job.details.stagehand_id = taker_id
    db.put_job(show_id, it.id, job)
  }
}

// `seen` stops a stagehand from ticking a job that has become a different one since they read it.
// A reshuffle or a new day since then doesn't refuse the tick, but leaves it marked to be checked.
// Ticking a finished job again says that it's still good.
export mutation set_done(
  edit db: State,
  edit tx: Tx,
  id: Text,
  show_id: Text,
  seen: Seen<Briefing>,
  is_done: Bool,
) {
  // A tick vouches for what its stagehand was shown, and for no change that has come since.
  claim if succeeds {
    db.saved_job(show_id, id) is some(job)
      and job.details == seen.value.details
      and job.tick?.placing == if is_done { some(seen.value.placing) } else { none }
      and job.tick?.day == if is_done { some(seen.value.day) } else { none }
  }

  var job = db.own_job(tx, show_id, id)
  seen.check_unchanged(
    Briefing { ..seen.value, details: job.details },
    message: "The floor manager has changed that job. Read it again.",
  )
  Briefing { day, placing, .. } = seen.value
  job.tick = if is_done { SavedTick { at: tx.now, day, placing } } else { none }
  db.put_job(show_id, id, job)
}

fn check_stagehand(tx: Tx, id: Str) {
  if tx.members.get(id) is some(member) and state.can_take_jobs(member) { return }
  fail calls.invalid("Choose one of the crew's stagehands.", field: "stagehand_id")
}

fn check_job_count(count: Int) {
  if count > max_jobs {
    fail calls.invalid("A show can have at most {max_jobs} jobs.")
  }
}
