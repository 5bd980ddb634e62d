// Tells a stagehand whether they can get on with a job. It only advises, and refuses no tick.
import ../../share/cues { ReasonToAsk }
import ../../share/job_list { ListedJob }
import ../../src/shows { Board }
import ./connection
import ./morning { Morning }

pub view AreaCue(item: ListedJob, morning: Morning) {
  live cue = cues.cue(
    morning.order,
    morning.setups,
    item,
    morning.device_minute(),
    reason_to_ask(morning.board),
  )

  given = @cue else return

  match given {
    :keep_out => <span class="cue status danger">"On camera: keep out"</span>
    :on_next => <span class="cue status warning">"On next, any moment"</span>
    :no_window => <span class="cue status warning">"It has no window"</span>
    :opens_in(minutes) => <span class="cue status">"Window opens in {minutes} min"</span>
    :ask(:no_connection) => <span class="cue status warning">
      "No connection: ask before going in"
    </span>
    :ask(:shows_overlap) => <span class="cue status warning">
      "Shows overlap: ask before going in"
    </span>
    :clear_for(minutes) => <span class="cue status success">"Clear for {minutes} more min"</span>
    :closed => <span class="cue status warning">"Its window has closed"</span>
  }
}

fn reason_to_ask(board: Board) -> ReasonToAsk? {
  if connection.is_lost { return :no_connection }
  if board.overlaps.is_empty() and board.other_on_air is none { none } else { :shows_overlap }
}
