// One job in a setup, and the floor manager's menu for it.
import avatar { Avatar }
import calls
import icons { Icon }
import widgets/dialog
import widgets/menus { Menu, MenuItem }
import ../../share/plan { Setup, TimedJob }
import ../../share/stage_jobs { Job }
import ../../src/jobs
import ./job_forms { EditJobDialog }
import ./morning { Morning }

pub view SetupJob(timed: TimedJob, morning: Morning, children: view()) {
  live details = timed.job.details
  live name = morning.name_of(@details.stagehand_id)
  live is_unstaffed = not timed.job.is_done() and morning.has_lost_stagehand(timed.job)

  <div class="setup-job">
    <Avatar name={@name}/>
    <div class="what">
      <span>{@details.title}</span>
      <small class={if @is_unstaffed { "warning" } else { "muted" }}>
        "{@name}{if @is_unstaffed { " is no longer a stagehand" } else { "" }} · {@details.minutes} min"
      </small>
    </div>
    <JobStatus timed={timed} morning={morning}/>
    <div class="menu">children()</div>
  </div>
}

// When a job is to be done, or else why it has no time.
pub view JobStatus(timed: TimedJob, morning: Morning) {
  if morning.board.show.needs_check(timed.job) {
    <span class="job-status badge warning"><Icon name={icons.check}/>"Done, check it"</span>
    return
  }
  if timed.job.is_done() {
    <span class="job-status badge success"><Icon name={icons.check}/>"Done"</span>
    return
  }
  match timed.timing {
    :planned(slot) => <span class="job-status number">{slot.label()}</span>
    :squeezed_out => <span class="job-status badge danger">"Squeezed out"</span>
    :clash => <span class="job-status badge warning">"Clashes"</span>
  }
}

// `above` is the id of the job before this one in its setup.
pub view JobMenu(morning: Morning, setup: Setup, job: Job, above: Text?) {
  live decision = calls.deciding_on(job.details)
  var is_editing = false

  action delete() {
    skip if running

    if await dialog.confirm(
      "Delete “{job.details.title}”?",
      accept: "Delete",
      is_destructive: true,
    ) {
      await Server.jobs.delete(morning.board.id, job.id, @decision.seen)
    }
  }

  if not job.is_done() {
    <Menu class="ghost icon" aria-label="Change {job.details.title}">
      view label() { <Icon name={icons.ellipsis}/> }
      <MenuItem on.click={@is_editing = true}>"Edit or reassign"</MenuItem>
      if above is some(other_id) {
        <MenuItem on.click={Server.jobs.put_ahead(morning.board.id, job.id, other_id)}>
          "Do it earlier"
        </MenuItem>
      }
      <MenuItem class="danger" on.click={delete()}>"Delete job"</MenuItem>
    </Menu>
  }
  if @is_editing {
    <EditJobDialog morning={morning} setup={setup} job={job} on.close={@is_editing = false}/>
  }
}
