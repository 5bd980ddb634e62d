// How the published show stands, and what needs someone's attention.
import icons { Icon }
import ../../share/plan { Setup, TimedJob }
import ./check_wording
import ./late_work { LateNotices, UntickedNotice, late_setups, not_ticked, unticked_on_air }
import ./morning { Morning }
import ./other_shows
import ./wording { quoted_titles }

pub view StatusPanel(morning: Morning, may_reorder: Bool) {
  live setups = morning.setups.filter(setup => not setup.jobs.is_empty())
  live jobs = @setups.flat_map(setup => setup.jobs)
  live misfits = @setups.filter(setup => not setup.fits())
  live troubles =
    @jobs.filter_map(timed => trouble_with(timed, morning).map(text => (timed.job, text)))

  <section class="card stack panel" aria-label="How the show stands">
    <dl class="stats">
      <div>
        <dt>"Setups that fit"</dt><dd>"{@setups.size - @misfits.size} of {@setups.size}"</dd>
      </div>
      <div>
        <dt>"Jobs done"</dt><dd>"{@jobs.count(it => it.job.is_done())} of {@jobs.size}"</dd>
      </div>
    </dl>
    <ul class="notices">
      <UntickedNotice morning={morning}/>
      for setup in @misfits key setup.segment.id { <Misfit setup={setup}/> }
      for (job, text) in @troubles key job.id {
        <li class="notice" data-tone="warning">
          <strong>{job.details.title}</strong><p>{text}</p>
        </li>
      }
      <LateNotices morning={morning}/>
    </ul>
    if @misfits.is_empty()
        and @troubles.is_empty()
        and late_setups(morning).is_empty()
        and unticked_on_air(morning).is_empty()
        and not other_shows.has_banner(morning) {
      <p class="row success"><Icon name={icons.circle_check}/>"Nothing needs attention"</p>
    }
    if may_reorder {
      <small class="muted">
        "Drag a segment to try a new order. You'll see what it does to the setups before you publish it."
      </small>
    }
  </section>
}

view Misfit(setup: Setup) {
  live unticked = setup.jobs.filter(it => not it.job.is_done())
  live lost = @unticked.filter(it => it.timing is :squeezed_out)

  <li class="notice" data-tone="danger">
    <strong>"{setup.segment.title} is {setup.minutes_short()} min short"</strong>
    <p>
      if @unticked.is_empty() {
        "The jobs that run over are already done."
      } else if @lost.is_empty() {
        {not_ticked(@unticked)}
      } else {
        "There's no time for {quoted_titles(@lost.map(it => it.job.details.title))}."
      }
    </p>
  </li>
}

fn trouble_with(timed: TimedJob, morning: Morning) -> Text? {
  name = morning.name_of(timed.job.details.stagehand_id)
  has_left = morning.has_lost_stagehand(timed.job)
  reasons = morning.board.show.reasons_to_check(timed.job)
  if not reasons.is_empty() {
    did_this = check_wording.to_crew(name, reasons)
    if not has_left { return "{did_this}, and should check it." }
    return "{did_this}. {name} is no longer a stagehand, so someone else needs to look at it."
  }

  if timed.job.is_done() { return none }
  if has_left {
    return "{name} is no longer a stagehand, so it needs someone else."
  }

  if timed.timing is :clash { "{name} is needed for another setup then." } else { none }
}
