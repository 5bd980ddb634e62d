// Stops a stagehand's next press on a job that has changed on their screen. `calls.deciding_on`
// won't do here, since it forgets a change that's old, or whose row has been drawn afresh.
import calls { Seen }
import ../../share/show { Show }
import ../../share/stage_jobs { Briefing, Job }
import ../../src/shows { Board }

pub type Control = checkbox | still_good

// A job as it was last shown. `stopped` has the controls whose press would be stopped.
data Shown {
  briefing: Briefing,
  has_needed_check: Bool = false,
  stopped: List<Control> = [],
  stopped_at: Moment? = none,
}

// By job id. It outlasts the tabs and the screens.
var shown = Map<Text, Shown>()

// This shows nothing. It notes each change to the person's own jobs.
pub view WatchJobs(board: Board, my_id: Str) {
  task watch {
    restart on board

    for job in board.jobs {
      if job.details.stagehand_id == my_id { note(board.show, job) }
    }
  }
}

fn note(show: Show, job: Job) {
  briefing = show.briefing_for(job)
  edit last = @shown.get_or_insert(job.id, Shown { briefing })
  if last.briefing != briefing {
    last.briefing = briefing
    last.stopped = Control.all
  }

  // A job's first "Still good" can only be an answer to the change that brought it.
  if show.needs_check(job) and not last.has_needed_check {
    last.has_needed_check = true
    last.stopped.retain(control => control is not :still_good)
  }
}

// Gives what a press on this job vouches for, or else stops the press.
pub fn vouch(show: Show, job: Job, control: Control) -> Seen<Briefing> {
  note(show, job)
  edit last = @shown.get(job.id) else panic("it has just been noted")
  if replace(edit last.stopped, []).has(control) {
    last.stopped_at = Clock.now()
    fail calls.invalid(
      "That wasn't saved, because this has changed since you opened it. Please check it and try again."
    )
  }

  // allow(unchecked-edit): a change that may not have been read was stopped just above.
  Seen.of(show.briefing_for(job))
}

// The second half of a double press comes before anyone could read why the first was stopped.
pub fn catch_double_press(job_id: Str, click: PointerEvent) {
  edit last = @shown.get(job_id) else return
  is_soon = last.stopped_at is some(at) and Clock.now() - at < 500ms
  if is_soon and (click.touch or click.click_count > 1) { last.stopped = Control.all }
}

// For a change that the server has stopped a press for.
pub fn mark_read(job_id: Str) {
  if edit @shown.get(job_id) is some(last) { last.stopped.clear() }
}
