// The running order.
import ./morning { Morning }
import ./segment_forms { NewSegmentForm }
import ./segment_row { SegmentRow }

pub view OrderTab(morning: Morning, may_reorder: Bool) {
  <div class="stack">
    if morning.setups.is_empty() {
      <p class="empty">"The producer hasn't put any segments in yet."</p>
    }
    <ul class="list">
      for setup in morning.setups key setup.segment.id {
        <li><SegmentRow setup={setup} area={morning.area(setup.segment)}/></li>
      }
    </ul>
    if may_reorder { <NewSegmentForm board={morning.board}/> }
  </div>
}
