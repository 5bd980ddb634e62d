// The sign that says what's on air, and how far over or under the show is.
import ../../share/spans { clock }
import ./morning { Morning }

pub view OnAirSign(morning: Morning) {
  if morning.on_camera() is some(setup) {
    <p class="on-air">
      <b>"On air"</b>
      <span>
        <strong>{morning.area(setup.segment).name}</strong>
        " · {setup.segment.title}, until {clock(setup.airtime.until)}"
      </span>
      if morning.board.show.is_called() {
        <Drift morning={morning}/>
      } else {
        <strong class="drift badge">"by the clock"</strong>
      }
    </p>
  } else if morning.board.show.has_ended() {
    <p class="on-air has-ended">
      <b>"Off air"</b>
      <span>"Ended at {clock(morning.order.broadcast().until)}"</span>
      <Drift morning={morning}/>
    </p>
  }
}

view Drift(morning: Morning) {
  live over = morning.order.broadcast().until - morning.board.show.calling.planned_end

  if @over == 0 {
    <strong class="drift badge success">"On time"</strong>
  } else if @over > 0 {
    <strong class="drift badge danger">"{@over} min over"</strong>
  } else {
    <strong class="drift badge warning">"{-@over} min under"</strong>
  }
}
