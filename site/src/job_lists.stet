// Each stagehand's jobs in order.
import avatar { Avatar }
import icons { Icon }
import ../../share/handover
import ../../share/job_list { ListedJob }
import ../../share/show { Show }
import ../../share/spans { clock }
import ../../share/stage_jobs { Stagehand }
import ./area_tag { AreaTag }
import ./handover_dialog { HandoverDialog }
import ./morning { Morning }
import ./setup_job { JobStatus }

pub view CrewTab(morning: Morning, may_plan: Bool) {
  var giver: Stagehand? = none

  // A list leaves out standby, but the floor manager needs a card to hand those jobs over from.
  live lists = morning.board.stagehands
    .map(stagehand => (stagehand, job_list.for_stagehand(morning.setups, stagehand.id)))
    .filter(((stagehand, listed)) => {
      not listed.is_empty()
        or (may_plan and not handover.jobs_to_move(morning.board.jobs, stagehand.id).is_empty())
    })

  // The dialog stays open even if someone else's change takes its card away.
  if may_plan and @giver is some(giver) {
    <HandoverDialog morning={morning} giver={giver} on.close={@giver = none}/>
  }
  if @lists.is_empty() {
    <p class="empty">"Nobody has any jobs in this show yet."</p>
    return
  }
  <div class="crew">
    for (stagehand, listed) in @lists key stagehand.id {
      <section class="card" class.only-standby={listed.is_empty()} aria-label={stagehand.name}>
        <div class="row">
          <Avatar name={stagehand.name}/>
          <hgroup>
            <h3>{stagehand.name}</h3>
            <p>
              if listed.is_empty() {
                "All their jobs are on standby"
              } else {
                {progress(listed, morning.board.show)}
              }
            </p>
          </hgroup>
        </div>
        <ol class="list">
          for item in listed key item.timed.job.id {
            <li><JobText item={item} morning={morning}/></li>
          }
        </ol>
        if may_plan {
          <button
            class="ghost small hand-over"
            aria-label="Hand over {stagehand.name}'s jobs"
            on.click={@giver = stagehand}
          >
            <Icon name={icons.arrow_right_left}/>"Hand over"
          </button>
        }
      </section>
    }
  </div>
  <div>
    <button class="print" on.click={Window.print()}>
      <Icon name={icons.printer}/>"Print these lists"
    </button>
  </div>
}

pub view JobText(item: ListedJob, morning: Morning, children: view()) {
  <span class="job-text">
    <strong>{item.timed.job.details.title}</strong>
    <JobStatus timed={item.timed} morning={morning}/>
    <small class="muted purpose">
      <AreaTag area={morning.area(item.segment)}/>
      " {item.segment.title}, by {clock(item.window.until)}"
    </small>
    children()
  </span>
}

pub fn progress(listed: [ListedJob], show: Show) -> Text {
  to_do = listed.map(it => it.timed.job).filter(job => not job.is_done())
  to_check = listed.count(it => show.needs_check(it.timed.job))
  var parts = List<Text>()
  if not to_do.is_empty() {
    parts.push("{listed.size - to_do.size} of {listed.size} done")
    parts.push("{to_do.sum(job => job.details.minutes)} min of work left")
  }

  if to_check > 0 { parts.push("{to_check} to check") }
  if parts.is_empty() { "All done" } else { parts.join(" · ") }
}
