// The large button that calls a show, and Back.
import calls { Seen }
import icons { Icon }
import ../../share/calling { Prompt }
import ../../share/show { Show }
import ../../src/presses
import ./wall_clock

pub view CallButtons(show_id: Str, show: Show) {
  live offers_press = calling.offers_press(show, wall_clock.minute_on(show.details.date))
  live prompt = Prompt(show)
  var read_prompt = Prompt(show)

  // Two people press on the same cut. The slower click was meant for what the button said before.
  live is_unread = @prompt != @read_prompt

  task give_time_to_read {
    restart on @prompt

    await sleep(500ms)
    @read_prompt = @prompt
  }

  if not @offers_press and not show.is_called() { return }
  <div class="call-buttons">
    if @offers_press {
      <button
        class="primary call"
        aria-disabled={@is_unread}
        on.click={
          if @is_unread { return }
          wall_clock.catch_up()
          minute = wall_clock.minute_on(show.details.date)
          // allow(unchecked-edit): two people may take turns, so a press that's been read stops nothing.
          await Server.presses.press(show_id, Seen.of(@prompt), minute)
        }
      >
        {label(show)}
      </button>
    }
    if show.is_called() {
      <button
        aria-disabled={@is_unread}
        on.click={
          if not @is_unread {
            // allow(unchecked-edit): as above.
            await Server.presses.take_back(show_id, Seen.of(@prompt.turn))
          }
        }
      >
        <Icon name={icons.undo_2}/>"Back"
      </button>
    }
  </div>
}

fn label(show: Show) -> Text {
  if not show.is_called() { return "Go on air" }
  if calling.next_segment(show) is some(next) { "Next: {next.title}" } else { "End show" }
}
