// The segments that have been dropped from the show.
import calls
import widgets/dialog
import ../../share/running_order { Segment }
import ../../src/segments { Deletion }
import ./area_tag { AreaTag }
import ./trial { trial_of }

pub view StandbyList(trial: trial_of, may_reorder: Bool) {
  live dropped = trial.outcome.board.show.segments.filter(segment => segment.is_standby)

  if @dropped.is_empty() { return }
  <section class="standby" aria-label="Standby">
    <hgroup>
      <h2>"Standby"</h2><p>"Dropped from the show, with their jobs and ticks kept."</p>
    </hgroup>
    <ul class="list">
      for segment in @dropped {
        <StandbyRow segment={segment} trial={trial} may_reorder={may_reorder}/>
      }
    </ul>
  </section>
}

view StandbyRow(segment: Segment, trial: trial_of, may_reorder: Bool) {
  live board = trial.outcome.board
  live jobs = @board.jobs.filter(job => job.segment_id == segment.id)
  live done = @jobs.count(job => job.is_done())
  live decision = calls.deciding_on(Deletion { segment, job_count: @jobs.size })

  action delete() {
    skip if running

    detail = "It will be gone for good, with its {@jobs.size.with_noun("job", "jobs")}."
    if await dialog.confirm(
      "Delete {segment.title}?",
      detail: detail,
      accept: "Delete",
      is_destructive: true,
    ) {
      await Server.segments.delete(@board.id, @decision.seen)
    }
  }

  <li>
    <div>
      {segment.title}
      <small>
        "{segment.minutes} min"
        if not @jobs.is_empty() { " · {@done} of {@jobs.size.with_noun("job", "jobs")} done" }
      </small>
    </div>
    <AreaTag area={trial.outcome.area(segment)}/>
    if may_reorder {
      if not trial.published.board.show.has_ended() {
        <button
          class="small"
          aria-label="Put back {segment.title}"
          on.click={trial.change(segment.id, :put_back)}
        >
          "Put back"
        </button>
      }
      if @done == 0 and not trial.is_open {
        <button class="small ghost" aria-label="Delete {segment.title}" on.click={delete()}>
          "Delete"
        </button>
      }
    }
  </li>
}
