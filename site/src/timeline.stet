// A lane for each area, which shows when it's on camera and when it's being reset. The lists have
// all the same facts, so a screen reader is only told what this is.
import page
import ../../share/plan { Setup }
import ../../share/spans { clock }
import ../../share/studio { off_set }
import ./morning { Morning }
import ./time_scale { Place, TimeScale }

// A screen has just one of these.
pub view Timeline(morning: Morning) {
  live scale = TimeScale(morning.order, morning.setups)
  live lanes = (morning.board.areas + [off_set])
    .map(area => (area, morning.setups.filter(setup => morning.area(setup.segment) == area)))
    .filter(((_, setups)) => not setups.is_empty())

  task open_at_present_minute {
    run while morning.is_under_way()

    await next_draw()
    frame = page.rect("#timeline") else return
    lanes_box = page.rect("#timeline > *") else return
    line = page.rect("#timeline .now") else return
    names = page.rect("#timeline .lane-name") else return
    middle = (names.width + frame.width) / 2.0
    Window.scroll("timeline", (line.x - lanes_box.x - middle).to_int() else never, 0)
  }

  <figure class="timeline dark">
    <div id="timeline" class="scroller" tabindex="0" role="img" aria-label="Timeline of each area">
      <div class="lanes">
        <span class="lane-name"></span>
        <div class="marks" style.min-width="{(@scale.width / 16.0).round_to(2)}rem">
          for minute in @scale.marks() {
            <span style.left="{@scale.left(minute)}%">{clock(minute)}</span>
          }
        </div>
        for (area, setups) in @lanes key area.id {
          <span class="lane-name area-{area.hue}">{area.name}</span>
          <div class="lane area-{area.hue}">
            if morning.is_under_way() {
              <div class="now" style.left="{@scale.left(morning.minute_now()).round_to(4)}%"></div>
            }
            for setup in setups key setup.segment.id {
              <SetupBars setup={setup} scale={@scale} morning={morning}/>
            }
          </div>
        }
      </div>
    </div>
    <figcaption class="row">
      <span><i class="on-camera"></i>"On camera"</span>
      <span><i class="free"></i>"Setup window"</span>
      <span><i class="job"></i>"Job"</span>
      <span><i class="free is-short"></i>"Too short"</span>
    </figcaption>
  </figure>
}

view SetupBars(setup: Setup, scale: TimeScale, morning: Morning) {
  if not setup.jobs.is_empty() {
    <Bar
      place={scale.place(setup.window)}
      class="free"
      class.is-short={not setup.fits()}
      data-tip="{setup.segment.title}: {setup.minutes()} min of jobs in {setup.window.minutes()}"
    >
      if not setup.fits() { <b class="shortfall">"−{setup.minutes_short()} min"</b> }
    </Bar>
  }
  for timed in setup.jobs key timed.job.id {
    :planned(slot) = timed.timing else continue
    details = timed.job.details
    <Bar
      place={scale.place(slot)}
      class="job"
      class.is-done={timed.job.is_done()}
      data-tip="{details.title} · {morning.name_of(details.stagehand_id)} · {slot.label()}"
    />
  }
  <Bar
    place={scale.place_of(setup.segment.id)}
    class="on-camera"
    data-tip="{setup.segment.title} · {setup.airtime.label()}"
  >
    <span>{setup.segment.title}</span>
  </Bar>
}

view Bar(place: Place, children: view(), ...div) {
  <div style.left="{place.left.round_to(4)}%" style.width="{place.width.round_to(4)}%" ...>
    children()
  </div>
}
