// A reshuffle that the producer is trying out. Nobody else sees it until it's published.
import calls { Seen }
import page
import router
import widgets/toasts
import ../../share/calling
import ../../share/preview { Preview }
import ../../share/reshuffle { Change, Step }
import ../../share/show { Show }
import ../../src/segments
import ../../src/shows { Board }
import ./morning { Morning }
import ./wall_clock

pub helper trial_of(morning: Morning) {
  live board = morning.board
  live minute = wall_clock.minute_on(@board.show.details.date)

  // Every change that's been made here. A Publish whose replies were lost leaves its changes in
  // this list, so the trial is just those that the board doesn't have yet.
  var history: List<Change> = []
  pub live unpublished = @history.filter(it => not @board.published_changes.any(id => it.id == id))

  live tried = reshuffle.apply(@board.show, @unpublished)
  live show = with_presses_that_fit(@board.show, @tried)
  live order = @show.order_at(@minute)

  pub live is_open = not @unpublished.is_empty()
  pub live objection = calling.objection(@board.show, @tried)
  pub live published = morning
  pub live outcome = Morning(Board { ..@board, show: @show }, @order, morning.known_roster)
  pub live preview = Preview(@board.show, @show, @board.jobs, @minute)
  pub live is_publishing = publish.running

  // Publish is stopped once if the preview has changed other than by the producer's reshuffling.
  // - A press or a Back moves the turn on, and `publish` stops for that. `deciding_on` can't, since
  //   it takes the producer's own press for a change that they've read.
  // - `deciding_on` stops for anything else. It starts afresh with each `decision_key`, so that it
  //   doesn't stop for the producer's own changes, or a second time for a press.
  live turn = @board.show.calling.turn
  var previewed_turn = 0
  pub live decision_key = "{@unpublished.size} {@turn}"

  pub fn change(segment_id: Str, step: Step) {
    @history.push(Change { segment_id, step, id: page.uuid() })
    @previewed_turn = @turn
  }

  // With no `next_id` it goes after the segment that's last now, and so ahead of any new one.
  pub fn move(segment_id: Str, next_id: Text?) {
    last = @show.segments.last() else panic("a segment is being moved")
    change(segment_id, if next_id is some(id) { :move_before(id) } else { :move_after(last.id) })
  }

  pub fn undo() { _ = @history.pop() }
  pub fn discard() { @history.clear() }

  pub action publish(seen: Seen<Preview>) {
    skip if running

    if @previewed_turn != @turn {
      @previewed_turn = @turn
      fail calls.invalid(
        "What's on air has changed since that preview. Check it again, then publish."
      )
    }

    await Server.segments.publish(@board.id, @unpublished, @minute, seen)
    @history.clear()
    toasts.show("The new running order is with the crew.", kind: :success)
  }

  task warn_before_leaving {
    run while @is_open

    await router.ask_before_leaving("Leave without publishing your reshuffle?")
  }
}

pub view PublishButton(trial: trial_of) { <DecidingButton trial={trial} key={trial.decision_key}/> }

view DecidingButton(trial: trial_of) {
  live decision = calls.deciding_on(trial.preview)

  <button class="primary" on.click={trial.publish(@decision.seen)}>"Publish"</button>
}

// A trial that would change what has gone out stays on the screen, but mustn't be given the real
// times of other segments.
fn with_presses_that_fit(published: Show, take tried: Show) -> Show {
  tried.calling.presses = published.calling.presses[..calling.presses_kept(published, tried)]
  tried
}
