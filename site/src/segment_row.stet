// One line of the running order.
import ../../share/plan { Setup }
import ../../share/spans { clock }
import ../../share/studio { Area }
import ./area_tag { AreaTag }
import ./fit { Fit }

pub view SegmentRow(setup: Setup, area: Area, is_changed: Bool = false, children: view()) {
  <div class="segment">
    <time class="number">{clock(setup.airtime.from)}</time>
    <div class="what">
      <strong>{setup.segment.title}</strong>
      <div class="row">
        <AreaTag area={area}/><small class="muted">"{setup.segment.minutes} min"</small>
        if is_changed { <span class="badge primary">"Changed"</span> }
      </div>
    </div>
    <div class="reset">
      if not setup.jobs.is_empty() { <Fit setup={setup}/> }
    </div>
    <div>children()</div>
  </div>
}
