// How the published show stands, and what needs someone's attention.
import icons { Icon }
import ../../share/plan { Setup, TimedJob }
import ./check_wording
import ./late_work
import ./morning { Morning }
import ./notice { Notice, NoticeItems }
import ./other_shows
import ./wording { not_ticked, quoted_titles }

pub view StatusPanel(morning: Morning, may_reorder: Bool) {
  live setups = morning.setups.filter(setup => not setup.jobs.is_empty())
  live jobs = @setups.flat_map(setup => setup.jobs)
  live misfits = @setups.filter(setup => not setup.fits())

  // These don't follow the clock, so they're kept apart from those that do.
  live standing = @misfits.map(shortfall) + @jobs.filter_map(timed => job_notice(timed, morning))
  live notices =
    late_work.unticked_on_air(morning) + @standing + late_work.may_not_be_ready(morning)

  <section class="card stack panel" aria-label="How the show stands">
    <dl class="stats">
      <div>
        <dt>"Setups that fit"</dt><dd>"{@setups.size - @misfits.size} of {@setups.size}"</dd>
      </div>
      <div>
        <dt>"Jobs done"</dt><dd>"{@jobs.count(it => it.job.is_done())} of {@jobs.size}"</dd>
      </div>
    </dl>
    <ul class="notices"><NoticeItems notices={@notices}/></ul>
    if @notices.is_empty() and not other_shows.has_banner(morning) {
      <p class="row success"><Icon name={icons.circle_check}/>"Nothing needs attention"</p>
    }
    if may_reorder {
      <small class="muted">
        "Drag a segment to try a new order. You'll see what it does to the setups before you publish it."
      </small>
    }
  </section>
}

fn shortfall(setup: Setup) -> Notice {
  unticked = setup.jobs.filter(it => not it.job.is_done())
  lost = unticked.filter(it => it.timing is :squeezed_out)
  Notice {
    id: "short {setup.segment.id}",
    tone: :danger,
    heading: "{setup.segment.title} is {setup.minutes_short()} min short",
    text: if unticked.is_empty() {
      "The jobs that run over are already done."
    } else if lost.is_empty() {
      not_ticked(unticked.map(it => it.job))
    } else {
      "There's no time for {quoted_titles(lost.map(it => it.job.details.title))}."
    },
  }
}

fn job_notice(timed: TimedJob, morning: Morning) -> Notice? {
  text = try trouble_with(timed, morning)
  Notice { id: "job {timed.job.id}", tone: :warning, heading: timed.job.details.title, text }
}

fn trouble_with(timed: TimedJob, morning: Morning) -> Text? {
  name = morning.name_of(timed.job.details.stagehand_id)
  has_left = morning.has_lost_stagehand(timed.job)
  reasons = morning.board.show.reasons_to_check(timed.job)
  if not reasons.is_empty() {
    did_this = check_wording.to_crew(name, reasons)
    if not has_left { return "{did_this}, and should check it." }
    return "{did_this}. {name} is no longer a stagehand, so someone else needs to look at it."
  }

  if timed.job.is_done() { return none }
  if has_left {
    return "{name} is no longer a stagehand, so it needs someone else."
  }

  if timed.timing is :clash { "{name} is needed for another setup then." } else { none }
}
