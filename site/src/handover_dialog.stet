// The floor manager's dialog for giving one person's jobs to another.
import calls
import widgets/dialog { Dialog }
import widgets/toasts
import ../../share/handover
import ../../share/stage_jobs { Job, Stagehand }
import ../../src/jobs
import ./morning { Morning }
import ./roster { StagehandSelect }
import ./wording { quoted_titles }

pub view HandoverDialog(morning: Morning, giver: Stagehand, on.close) {
  var taker_id = ""
  live others = morning.roster().without(giver.id)
  live can_take = @others.has(@taker_id)
  live moving = handover.jobs_to_move(morning.board.jobs, giver.id)
  live decision = calls.deciding_on(@moving)

  <Dialog aria-label="Hand over jobs" on.close={on.close()}>
    <h2>"Hand over {giver.name}'s jobs"</h2>
    <form
      on.submit={
        await Server.jobs.hand_over(morning.board.id, giver.id, @taker_id, @decision.seen)
        toasts.show("{giver.name}'s jobs have been handed over.", kind: :success)
        on.close()
      }
    >
      <MovingJobs morning={morning} giver={giver} moving={@moving}/>
      <StagehandSelect
        label="Who takes them"
        roster={@others}
        chosen_id={@taker_id}
        name="stagehand_id"
        value={edit @taker_id}
        autofocus
      />
      if @others.takers.is_empty() {
        <p>"There's no other stagehand. " <a href="/people">"Add one under People."</a></p>
      }
      if @can_take {
        <ClashWarning morning={morning} giver_id={giver.id} taker_id={@taker_id}/>
      } else if @taker_id != "" {
        // The server's refusal is cleared when the select's options change, so this says why.
        <p class="danger" role="status">
          "They can't be given jobs any more. Choose someone else."
        </p>
      }
      <footer>
        <button type="button" on.click={on.close()}>"Cancel"</button>
        <button class="primary" disabled={@moving.is_empty()}>"Hand over"</button>
      </footer>
    </form>
  </Dialog>
}

view MovingJobs(morning: Morning, giver: Stagehand, moving: [Job]) {
  live minutes = moving.sum(job => job.details.minutes)
  live theirs = morning.board.jobs.filter(job => job.details.stagehand_id == giver.id)
  live finished = @theirs.count(job => job.is_done())

  <p class="figures" role="status">
    <strong>"{moving.size.with_noun("job", "jobs")} and {@minutes} min will move."</strong>
    if @finished > 0 {
      " {@finished.with_noun("finished job stays", "finished jobs stay")} with {giver.name}."
    }
  </p>
  <ul class="list moving" aria-label="Jobs that will move">
    for segment in morning.board.show.segments {
      for job in @theirs if job.segment_id == segment.id and moving.has(job) {
        <li>
          <div>
            {job.details.title}
            <small>
              {segment.title} if segment.is_standby { ", on standby" }
            </small>
          </div>
          <span class="number">"{job.details.minutes} min"</span>
        </li>
      }
    }
  </ul>
}

view ClashWarning(morning: Morning, giver_id: Str, taker_id: Str) {
  live after = handover.apply(morning.board.jobs, giver_id, taker_id)
  live clashing = handover.new_clashes(morning.order, morning.board.jobs, @after)

  if not @clashing.is_empty() {
    <p class="alert warning clashes" role="status">
      "{quoted_titles(@clashing.map(it => it.details.title))} would clash."
    </p>
  }
}
