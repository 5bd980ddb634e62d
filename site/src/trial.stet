// A reshuffle that the producer is trying out. Nobody else sees it until it's published.
import calls { Seen }
import page
import router
import widgets/toasts
import ../../share/calling
import ../../share/preview { Preview }
import ../../share/reshuffle { Change, Step }
import ../../share/show { Show }
import ../../src/segments
import ../../src/shows { Board }
import ./morning { Morning }
import ./wall_clock

pub helper trial_of(morning: Morning) {
  live board = morning.board
  live minute = wall_clock.minute_on(@board.show.details.date)
  var made: List<Change> = []

  // A Publish whose replies were lost may have been saved, and the board then has its changes.
  pub live changes = @made.filter(it => not @board.published_changes.any(id => it.id == id))
  var previewed_turn = 0
  live tried = reshuffle.apply(@board.show, @changes)
  live show = with_presses_that_fit(@board.show, @tried)
  live order = @show.order_at(@minute)

  pub live is_open = not @changes.is_empty()
  pub live objection = calling.objection(@board.show, @tried)
  pub live published = morning
  pub live outcome = Morning(Board { ..@board, show: @show }, @order, morning.known_roster)
  pub live preview = Preview(@board.show, @show, @board.jobs, @minute)
  pub live is_publishing = publish.running

  pub fn change(segment_id: Str, step: Step) {
    @made.push(Change { segment_id, step, id: page.uuid() })
    @previewed_turn = @board.show.calling.turn
  }

  // With no `next_id` it goes after the segment that's last now, and so ahead of any new one.
  pub fn move(segment_id: Str, next_id: Text?) {
    last = @show.segments.last() else panic("a segment is being moved")
    change(segment_id, if next_id is some(id) { :move_before(id) } else { :move_after(last.id) })
  }

  pub fn undo() { _ = @made.pop() }
  pub fn discard() { @made.clear() }

  pub action publish(seen: Seen<Preview>) {
    skip if running

    // `seen` would take the producer's own press for a change that they've read.
    if @previewed_turn != @board.show.calling.turn {
      @previewed_turn = @board.show.calling.turn
      fail calls.invalid(
        "What's on air has changed since that preview. Check it again, then publish."
      )
    }

    await Server.segments.publish(@board.id, @changes, @minute, seen)
    @made.clear()
    toasts.show("The new running order is with the crew.", kind: :success)
  }

  task warn_before_leaving {
    run while @is_open

    await router.ask_before_leaving("Leave without publishing your reshuffle?")
  }
}

// A trial that would change what has gone out stays on the screen, but mustn't be given the real
// times of other segments.
fn with_presses_that_fit(published: Show, take tried: Show) -> Show {
  tried.calling.presses = published.calling.presses[..calling.presses_kept(published, tried)]
  tried
}
