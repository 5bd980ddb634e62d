// A lane for each area, which shows when it's on camera and when it's being reset. The lists have
// all the same facts, so a screen reader is only told what this is.
import ../../share/plan { Setup }
import ../../share/spans { Span, clock }
import ../../share/studio { off_set }
import ./morning { Morning }
import ./on_air { is_under_way, minute_now }
import ./time_scale { TimeScale }

pub view Timeline(morning: Morning, can_scroll: Bool = true) {
  live scale = TimeScale(morning.order)
  live least_width = if can_scroll { max(900, @scale.broadcast.minutes() * 8) } else { 0 }
  live lanes = (morning.board.areas + [off_set])
    .map(area => (area, morning.setups.filter(setup => morning.area(setup.segment) == area)))
    .filter(((_, setups)) => not setups.is_empty())

  <figure class="timeline dark">
    <div class="scroller" tabindex="0" role="img" aria-label="Timeline of each area">
      <div class="lanes" style.min-width="{@least_width}px">
        <span class="lane-name"></span>
        <div class="marks">
          for minute in @scale.marks() {
            <span style.left="{@scale.left(minute)}%">{clock(minute)}</span>
          }
        </div>
        for (area, setups) in @lanes key area.id {
          <span class="lane-name area-{area.hue}">{area.name}</span>
          <div class="lane area-{area.hue}">
            if is_under_way(morning) {
              <div class="now" style.left="{@scale.left(minute_now(morning)).round_to(2)}%"></div>
            }
            for setup in setups key setup.segment.id {
              <SetupBars setup={setup} scale={@scale} morning={morning}/>
            }
          </div>
        }
      </div>
    </div>
    <figcaption class="row">
      <span><i class="on-camera"></i>"On camera"</span>
      <span><i class="free"></i>"Setup window"</span>
      <span><i class="job"></i>"Job"</span>
      <span><i class="free is-short"></i>"Too short"</span>
    </figcaption>
  </figure>
}

view SetupBars(setup: Setup, scale: TimeScale, morning: Morning) {
  if not setup.jobs.is_empty() {
    <Bar
      span={setup.window}
      scale={scale}
      class="free"
      class.is-short={not setup.fits()}
      data-tip="{setup.segment.title}: {setup.minutes()} min of jobs in {setup.window.minutes()}"
    >
      if not setup.fits() { <b class="shortfall">"−{setup.minutes_short()} min"</b> }
    </Bar>
  }
  for timed in setup.jobs key timed.job.id {
    :planned(slot) = timed.timing else continue
    details = timed.job.details
    <Bar
      span={slot}
      scale={scale}
      class="job"
      class.is-done={timed.job.is_done()}
      data-tip="{details.title} · {morning.name_of(details.stagehand_id)} · {slot.label()}"
    />
  }
  <Bar
    span={setup.airtime}
    scale={scale}
    class="on-camera"
    data-tip="{setup.segment.title} · {setup.airtime.label()}"
  >
    <span>{setup.segment.title}</span>
  </Bar>
}

view Bar(span: Span, scale: TimeScale, children: view(), ...div) {
  <div
    style.left="{scale.left(span.from).round_to(2)}%"
    style.width="{scale.width(span).round_to(2)}%"
    ...
  >
    children()
  </div>
}
