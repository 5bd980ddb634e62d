// A stagehand's own list, to tick off.
import ../../share/job_list { ListedJob }
import ../../share/stage_jobs { Job }
import ../../src/jobs
import ../../src/shows { Board }
import ./area_cue { AreaCue }
import ./changed_jobs { StillGoodButton, TickBox }
import ./check_wording
import ./job_lists { JobText, progress }
import ./morning { Morning }

pub view MyJobsTab(morning: Morning, my_id: Str) {
  live mine = morning.board.jobs.filter(job => job.details.stagehand_id == my_id)
  live listed = job_list.for_stagehand(morning.setups, my_id)
  live next =
    @listed.find_where(it => not it.timed.job.is_done() and it.timed.timing is :planned(_))

  if @mine.is_empty() {
    <p class="empty">"You have no jobs in this show. They'll appear here as they're given out."</p>
    return
  }
  <div class="stack readable">
    if not @listed.is_empty() {
      <label>
        {progress(@listed, morning.board.show)}
        <progress max={@listed.size} value={@listed.count(it => it.timed.job.is_done())}></progress>
      </label>
    }
    <ol class="mine">
      for i, item in @listed key item.timed.job.id {
        <li><MyJob item={item} morning={morning} is_next={@next == i}/></li>
      }
    </ol>
    <StandbyJobs mine={@mine} morning={morning}/>
  </div>
}

view MyJob(item: ListedJob, morning: Morning, is_next: Bool) {
  live job = item.timed.job
  live reasons = morning.board.show.reasons_to_check(@job)
  live needs_check = not @reasons.is_empty()

  <TickRow job={@job} board={morning.board} is_next={is_next}>
    <JobText item={item} morning={morning}>
      if @needs_check or not @job.is_done() { <AreaCue item={item} morning={morning}/> }
    </JobText>
  </TickRow>
  if @needs_check {
    <div class="notice recheck" data-tone="warning">
      <div>
        for i, reason in @reasons key i { <p>{check_wording.to_stagehand(reason)}</p> }
      </div>
      <StillGoodButton job={@job} board={morning.board}/>
    </div>
  }
}

view StandbyJobs(mine: [Job], morning: Morning) {
  live dropped = morning.board.show.segments.filter(
    segment => segment.is_standby and mine.any(job => job.segment_id == segment.id)
  )

  if @dropped.is_empty() { return }
  <h2>"On standby"</h2>
  <ul class="mine on-standby">
    for segment in @dropped {
      for job in mine if job.segment_id == segment.id {
        <li>
          <TickRow job={job} board={morning.board}>
            <span class="stack" style.gap="0">
              <strong>{job.details.title}</strong>
              <small class="muted">"{segment.title} has been dropped for now."</small>
              if morning.board.show.day_moved_from(job) is some(day) {
                <small class="warning">{check_wording.to_stagehand(:other_day(day))}</small>
              }
            </span>
          </TickRow>
        </li>
      }
    }
  </ul>
}

view TickRow(job: Job, board: Board, is_next: Bool = false, children: view()) {
  // The tick shows at once, and goes back if it can't be saved.
  live is_done = Server.jobs.set_done.pending_for(job.id)?.is_done else job.is_done()

  <label class="my-job" class.is-next={is_next} class.is-done={@is_done}>
    <TickBox job={job} board={board} is_done={@is_done}/>
    children()
  </label>
}
