// Each segment's window, and the jobs that have to fit in it.
import icons { Icon }
import ../../share/plan { Setup }
import ../../share/spans { clock }
import ../../src/jobs
import ./area_tag { AreaTag }
import ./fit { Fit }
import ./job_forms { NewJobDialog }
import ./late_work
import ./morning { Morning }
import ./notice { NoticeItems }
import ./setup_job { JobMenu, SetupJob }

pub view SetupsTab(morning: Morning, may_plan: Bool) {
  live shown = morning.setups.filter(setup => may_plan or not setup.jobs.is_empty())
  live notices = late_work.unticked_on_air(morning) + late_work.may_not_be_ready(morning)

  <ul class="notices setup-notices"><NoticeItems notices={@notices}/></ul>
  if morning.setups.is_empty() {
    <p class="empty">"Jobs can be added once the producer has put in some segments."</p>
  } else if @shown.is_empty() {
    <p class="empty">"The floor manager hasn't added any jobs yet."</p>
  }
  if may_plan { <RepeatOffer show_id={morning.board.id}/> }
  <div class="setups">
    for setup in @shown key setup.segment.id {
      <SetupCard setup={setup} morning={morning} may_plan={may_plan}/>
    }
  </div>
}

view RepeatOffer(show_id: Str) {
  live repeatable = Server.jobs.count_repeatable(show_id)

  if @repeatable is some(count) and count > 0 {
    <div class="card row">
      <p>"This show is a copy, and the original has jobs for some of its segments."</p>
      <button class="primary end" on.click={await Server.jobs.repeat(show_id)}>
        "Repeat {count.with_noun("job", "jobs")}"
      </button>
    </div>
  }
}

view SetupCard(setup: Setup, morning: Morning, may_plan: Bool) {
  live title = setup.segment.title
  var is_adding = false

  <section
    class="card setup"
    class.is-bare={setup.jobs.is_empty()}
    class.is-short={not setup.fits()}
    aria-label={@title}
  >
    <div class="about">
      <div class="row">
        <h3><span class="muted number">"{clock(setup.airtime.from)} "</span>{@title}</h3>
        <AreaTag area={morning.area(setup.segment)}/>
      </div>
      if not setup.jobs.is_empty() { <WindowSummary setup={setup}/> }
    </div>
    <div class="work">
      if setup.jobs.is_empty() {
        <small class="muted">"No jobs · {setup.window.minutes()} min free"</small>
      }
      for i, timed in setup.jobs key timed.job.id {
        <SetupJob timed={timed} morning={morning}>
          if may_plan {
            <JobMenu
              morning={morning}
              setup={setup}
              job={timed.job}
              above={setup.jobs[..i].last()?.job.id}
            />
          }
        </SetupJob>
      }
      if may_plan {
        <button
          class="ghost small add"
          aria-label="Add a job for {@title}"
          on.click={@is_adding = true}
        >
          <Icon name={icons.plus}/>"Add a job"
        </button>
      }
    </div>
  </section>
  if @is_adding {
    <NewJobDialog morning={morning} setup={setup} on.close={@is_adding = false}/>
  }
}

view WindowSummary(setup: Setup) {
  <small class="muted window">
    "Free {setup.window.label()}, "
    if setup.previous is some(previous) { "after {previous.title}" } else { "from the crew call" }
  </small>
  <Fit setup={setup}/>
}
