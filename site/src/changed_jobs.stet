// The two controls that tick a job. If it has changed on its stagehand's screen, their next press
// is stopped once. `calls.deciding_on` won't do here, since it forgets a change that's old, or
// whose row has been drawn afresh.
import calls { Seen }
import ../../share/show { Show }
import ../../share/stage_jobs { Briefing, Job }
import ../../src/jobs
import ../../src/shows { Board }

type Control = checkbox | still_good

// What a job's next press would be stopped on. It starts as `nothing`, and then:
//
//     when                                             it becomes
//     the job changes                                  either_control
//     its first "Still good" appears                   just_checkbox, unless it's nothing
//     a control is pressed, whether stopped or not     nothing
//     a stopped press turns out to be a double press   either_control
//     the server refuses a press for a change          nothing
type Stop = nothing | just_checkbox | either_control

table Stop.catches(self, control: Control) -> Bool {
  :either_control | _         => true
  :just_checkbox  | :checkbox => true
  _               | _         => false
}

// `briefing` is the job as it was last shown.
data Watched {
  briefing: Briefing,
  stop: Stop = :nothing,
  has_offered_still_good: Bool = false,
  last_stopped_at: Moment? = none,
}

// By job id. It outlasts the tabs and the screens.
var watched = Map<Text, Watched>()

// This shows nothing. It notes each change to the person's own jobs, whichever tab they're on.
pub view WatchJobs(board: Board, my_id: Str) {
  task watch {
    restart on board

    for job in board.jobs {
      if job.details.stagehand_id == my_id { note(board.show, job) }
    }
  }
}

pub view TickBox(job: Job, board: Board, is_done: Bool) {
  action tick(is_ticked: Bool) {
    restart if running

    await press(board, job, :checkbox, is_ticked)
  }

  // Only the click can tell a double press, and it comes before the change.
  <input
    type="checkbox"
    aria-label={job.details.title}
    checked={is_done}
    on.click={catch_double_press(job.id, event)}
    on.change={tick(checked)}
  />
}

pub view StillGoodButton(job: Job, board: Board) {
  <button
    class="small"
    aria-label="{job.details.title} is still good"
    on.click={
      catch_double_press(job.id, event)
      await press(board, job, :still_good, true)
    }
  >
    "Still good"
  </button>
}

fn note(show: Show, job: Job) {
  briefing = show.briefing_for(job)
  edit last = @watched.get_or_insert(job.id, Watched { briefing })
  if last.briefing != briefing {
    last.briefing = briefing
    last.stop = :either_control
  }

  // A job's first "Still good" can only be an answer to the change that brought it.
  if show.needs_check(job) and not last.has_offered_still_good {
    last.has_offered_still_good = true
    if last.stop is :either_control { last.stop = :just_checkbox }
  }
}

// The second half of a double press comes before anyone could read why the first was stopped.
fn catch_double_press(job_id: Str, click: PointerEvent) {
  edit last = @watched.get(job_id) else return
  is_soon = last.last_stopped_at is some(at) and Clock.now() - at < 500ms
  if is_soon and (click.touch or click.click_count > 1) { last.stop = :either_control }
}

fn press(board: Board, job: Job, control: Control, is_done: Bool) {
  seen = vouch(board.show, job, control)
  await Server.jobs.set_done(job.id, board.id, seen, is_done) catch error {
    // The server's refusal was this change's one stop. The changed job comes with it, and
    // `WatchJobs` notes that as it's drawn, so clearing the stop any sooner wouldn't last.
    if error.code == "changed_elsewhere" {
      await next_draw()
      if edit @watched.get(job.id) is some(last) { last.stop = :nothing }
    }

    fail error
  }
}

// Gives what a press on this job vouches for, or else stops the press.
fn vouch(show: Show, job: Job, control: Control) -> Seen<Briefing> {
  note(show, job)
  edit last = @watched.get(job.id) else panic("it has just been noted")
  if replace(edit last.stop, :nothing).catches(control) {
    last.last_stopped_at = Clock.now()
    fail calls.invalid(
      "That wasn't saved, because this has changed since you opened it. Please check it and try again."
    )
  }

  // allow(unchecked-edit): a change that may not have been read was stopped just above.
  Seen.of(show.briefing_for(job))
}
