// One line of the running order.
import ../../share/plan { Setup }
import ../../share/spans { clock }
import ../../share/studio { Area }
import ./area_tag { AreaTag }
import ./fit { Fit }
import ./morning { Morning }

// `published` says what has gone out, which a trial can't change.
pub view SegmentRow(
  setup: Setup,
  area: Area,
  published: Morning,
  is_changed: Bool = false,
  children: view(),
) {
  live planned = setup.segment.minutes

  <div class="segment">
    <time class="number">{clock(setup.airtime.from)}</time>
    <div class="what">
      <strong>{setup.segment.title}</strong>
      <div class="row">
        <AreaTag area={area}/>
        if published.real_airtime(setup.segment) is some(ran) {
          <small class="muted length">
            "Ran {ran.label()} · {ran.minutes()} min, planned {@planned}"
          </small>
        } else {
          <small class="muted length">"{@planned} min"</small>
        }
        if published.order.called_segment()?.id == setup.segment.id {
          <span class="badge danger">"On air"</span>
        }
        if is_changed { <span class="badge primary">"Changed"</span> }
      </div>
    </div>
    <div class="reset">
      if not setup.jobs.is_empty() { <Fit setup={setup}/> }
    </div>
    <div>children()</div>
  </div>
}
