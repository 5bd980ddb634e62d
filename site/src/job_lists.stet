// Each stagehand's jobs in order, and their own list to tick off.
import avatar { Avatar }
import calls { Seen }
import icons { Icon }
import ../../share/job_list { ListedJob }
import ../../share/spans { clock }
import ../../src/jobs
import ./area_tag { AreaTag }
import ./morning { Morning }
import ./on_air { AreaCue }
import ./setup_job { JobStatus }

pub view CrewTab(morning: Morning) {
  live lists = morning.board.stagehands
    .map(stagehand => (stagehand, job_list.for_stagehand(morning.setups, stagehand.id)))
    .filter(((_, listed)) => not listed.is_empty())

  if @lists.is_empty() {
    <p class="empty">"Nobody has any jobs in this show yet."</p>
    return
  }
  <div class="crew">
    for (stagehand, listed) in @lists key stagehand.id {
      <section class="card" aria-label={stagehand.name}>
        <div class="row">
          <Avatar name={stagehand.name}/>
          <hgroup><h3>{stagehand.name}</h3><p>{progress(listed)}</p></hgroup>
        </div>
        <ol class="list">
          for item in listed key item.timed.job.id {
            <li><JobText item={item} morning={morning}/></li>
          }
        </ol>
      </section>
    }
  </div>
  <div>
    <button class="print" on.click={Window.print()}>
      <Icon name={icons.printer}/>"Print these lists"
    </button>
  </div>
}

pub view MyJobsTab(morning: Morning, my_id: Str) {
  live listed = job_list.for_stagehand(morning.setups, my_id)
  live next_id = @listed.first_where(
    it => not it.timed.job.is_done() and it.timed.timing is :planned(_)
  )?.timed.job.id

  if @listed.is_empty() {
    <p class="empty">"You have no jobs in this show. They'll appear here as they're given out."</p>
    return
  }
  <div class="stack readable">
    <label>
      <span class="tally">{progress(@listed)}</span>
      <progress max={@listed.size} value={@listed.count(it => it.timed.job.is_done())}></progress>
    </label>
    <ol class="mine">
      for item in @listed key item.timed.job.id {
        <li><MyJob item={item} morning={morning} is_next={@next_id == item.timed.job.id}/></li>
      }
    </ol>
  </div>
}

view MyJob(item: ListedJob, morning: Morning, is_next: Bool) {
  live job = item.timed.job

  // The tick shows at once, and goes back if it can't be saved.
  live is_done = Server.jobs.set_done.pending_for(@job.id)?.is_done else @job.is_done()

  action set_done(is_ticked: Bool) {
    Server.jobs.set_done(@job.id, morning.board.id, Seen.of(@job.details), is_ticked)
  }

  <label class="my-job" class.is-next={is_next} class.is-done={@is_done}>
    <input
      type="checkbox"
      aria-label={@job.details.title}
      checked={@is_done}
      on.change={set_done(checked)}
    />
    <JobText item={item} morning={morning}>
      if not @is_done { <AreaCue item={item} morning={morning}/> }
    </JobText>
  </label>
  if morning.board.show.may_have_undone(@job) {
    <div class="notice recheck" data-tone="warning">
      <p>"A reshuffle has changed how the area is used since you did this."</p>
      <button
        class="small"
        aria-label="{@job.details.title} is still good"
        on.click={set_done(true)}
      >
        "Still good"
      </button>
    </div>
  }
}

view JobText(item: ListedJob, morning: Morning, children: view()) {
  live details = item.timed.job.details

  <span class="job-text">
    <strong>{@details.title}</strong>
    <JobStatus timed={item.timed} morning={morning}/>
    <small class="muted purpose">
      <AreaTag area={morning.area(item.segment)}/>
      " {item.segment.title}, by {clock(item.window.until)}"
    </small>
    children()
  </span>
}

fn progress(listed: [ListedJob]) -> Text {
  to_do = listed.map(it => it.timed.job).filter(job => not job.is_done())
  if to_do.is_empty() { return "All done" }
  "{listed.size - to_do.size} of {listed.size} done · {to_do.sum(job => job.details.minutes)} min of work left"
}
