// What a reshuffle would do, and the button that publishes it.
import icons { Icon }
import ../../share/preview { AffectedJob, Effect }
import ../../src/shows { Board }
import ./check_wording
import ./late_work
import ./morning { Morning }
import ./notice { NoticeItems }
import ./trial { PublishButton, trial_of }

pub view PreviewPanel(trial: trial_of) {
  live squeezed = trial.preview.with_outcome(:squeezed)
  live is_fine = @squeezed.is_empty() and trial.objection is none
  live done = trial.outcome.board.jobs.count(job => job.is_done())

  <section class="card stack panel preview" aria-label="Reshuffle preview">
    <hgroup>
      <small class="muted">"Preview · only you can see this"</small>
      <h2 role="status" class={if @is_fine { "success" } else { "danger" }}>
        if trial.objection is not none {
          "This can't be published"
        } else if @squeezed.is_empty() {
          "No setup gets squeezed out"
        } else {
          "{@squeezed.size.with_noun("setup gets", "setups get")} squeezed out"
        }
      </h2>
    </hgroup>
    <ul class="notices">
      if trial.objection is some(why) {
        <li class="notice" data-tone="danger"><p>{why}</p></li>
      } else {
        <Consequences trial={trial}/>
      }
    </ul>
    if @done > 0 {
      <small class="muted">
        "{@done.with_noun("finished job stays", "finished jobs stay")} ticked."
      </small>
    }
    <div class="row">
      <PublishButton trial={trial}/>
      <button class="ghost end" on.click={trial.undo()}><Icon name={icons.undo_2}/>"Undo"</button>
      <button class="ghost" on.click={trial.discard()}>"Discard"</button>
    </div>
  </section>
}

view Consequences(trial: trial_of) {
  live squeezed = trial.preview.with_outcome(:squeezed)
  live others = trial.preview.effects.filter(it => it.outcome is not :squeezed)

  for effect in @squeezed + @others key effect.segment.id {
    <EffectNotice effect={effect} morning={trial.outcome}/>
  }
  for job in trial.preview.new_clashes {
    <li class="notice" data-tone="warning">
      <strong>"{trial.outcome.name_of(job.details.stagehand_id)} would be needed elsewhere"</strong>
      <p>"There'd be no free gap for “{job.details.title}”."</p>
    </li>
  }
  for job in trial.preview.to_check_again {
    <CheckNotice affected={job} board={trial.outcome.board}/>
  }
  <RewriteNotice published={trial.published} trial={trial.outcome}/>
  <NoticeItems notices={late_work.may_not_be_ready(trial.outcome)}/>
}

view EffectNotice(effect: Effect, morning: Morning) {
  live title = effect.segment.title

  <li class="notice" data-tone={if effect.outcome is :rescued { "success" } else { "danger" }}>
    <strong>
      match effect.outcome {
        :squeezed => "{@title}"
        :still_short => "{@title} still doesn't fit"
        :rescued => "{@title} fits again"
      }
    </strong>
    <p>
      "Needs {effect.needs} min, and would have {effect.has}"
      if effect.had is some(had) and had != effect.has { " instead of {had}" }
      "."
    </p>
    for job in effect.squeezed_out { <LostJob job={job} morning={morning}/> }
  </li>
}

view CheckNotice(affected: AffectedJob, board: Board) {
  job = board.jobs.first_where(it => it.id == affected.id) else return

  <li class="notice" data-tone="warning">
    <strong>"“{job.details.title}” would need checking"</strong>
    <p>{check_wording.to_producer(board.show.reasons_to_check(job))}</p>
  </li>
}

view LostJob(job: AffectedJob, morning: Morning) {
  live is_done = morning.board.jobs.any(it => it.id == job.id and it.is_done())

  <p class="lost-job">
    <Icon name={if @is_done { icons.check } else { icons.x }}/>
    <span>
      "{job.details.title} · {morning.name_of(job.details.stagehand_id)}, {job.details.minutes} min"
      if @is_done { " (already done)" }
    </span>
  </p>
}

// In a called show the presses say what has gone out, and a trial that changes it is refused.
view RewriteNotice(published: Morning, trial: Morning) {
  if not published.board.show.is_called() and gone_out(published) != gone_out(trial) {
    <li class="notice" data-tone="warning">
      <strong>"This changes what has gone out"</strong>
      <p>"By the clock, that part of the show has already started."</p>
    </li>
  }
}

fn gone_out(morning: Morning) -> List<Text> {
  morning.setups.filter(it => it.airtime.from <= morning.minute_now()).map(it => it.segment.id)
}
