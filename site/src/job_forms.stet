// The floor manager's dialogs for a job.
import editing { Draft }
import widgets/dialog { Dialog }
import ../../share/plan { Setup }
import ../../share/stage_jobs { Job, JobDetails }
import ../../src/jobs
import ./layout { Field, FormButtons }
import ./morning { Morning }
import ./roster { Roster, StagehandSelect }

pub view NewJobDialog(morning: Morning, setup: Setup, on.close) {
  var draft = Draft<JobDetails>.blank()

  <Dialog aria-label="New job" on.close={on.close()}>
    <h2>"New job for {setup.segment.title}"</h2>
    <form
      edits={edit @draft}
      key={setup.segment.id}
      on.submit={
        _ = await Server.jobs.add(morning.board.id, setup.segment.id, form)
        on.close()
      }
    >
      <JobFields details={edit @draft} roster={morning.roster()} room={setup.minutes_spare()}/>
      <FormButtons accept="Add job" on.cancel={on.close()}/>
    </form>
  </Dialog>
}

pub view EditJobDialog(morning: Morning, setup: Setup, job: Job, on.close) {
  var draft = Draft.of(job.details)

  <Dialog aria-label="Edit job" on.close={on.close()}>
    <h2>"Edit job"</h2>
    <form
      edits={edit @draft}
      key={job.id}
      on.submit={
        await Server.jobs.update(morning.board.id, job.id, form)
        on.close()
      }
    >
      <JobFields
        details={edit @draft}
        roster={morning.roster()}
        room={setup.minutes_spare() + job.details.minutes}
      />
      <FormButtons accept="Save" on.cancel={on.close()}/>
    </form>
  </Dialog>
}

// `room` is what the setup's other jobs leave of its window.
view JobFields(edit details: Draft<JobDetails>, roster: Roster, room: Int) {
  live spare = room - (@details.minutes.value() else 0)

  <Field label="Job" value={edit @details.title} required autocomplete="off"/>
  <div class="field-pair">
    <Field label="Minutes" inputmode="numeric" value={edit @details.minutes} required/>
    <div>
      <StagehandSelect
        label="Stagehand"
        roster={roster}
        chosen_id={@details.stagehand_id.value() else ""}
        value={edit @details.stagehand_id}
      />
    </div>
  </div>
  if roster.takers.is_empty() {
    <p>"There are no stagehands yet. " <a href="/people">"Add them under People."</a></p>
  }
  <p role="status" class={if @spare < 0 { "danger" } else { "muted" }}>
    if @spare < 0 {
      "The setup would be {-@spare} min short."
    } else {
      "That leaves {@spare} min of the window."
    }
  </p>
}
