// How well a setup fits its window.
import icons { Icon }
import ../../share/plan { Setup }

pub view Fit(setup: Setup) {
  <div class="row">
    <small class="muted total">"Needs {setup.minutes()} min, has {setup.window.minutes()}"</small>
    <span class="end"><FitBadge setup={setup}/></span>
  </div>
  <FitMeter setup={setup}/>
}

view FitBadge(setup: Setup) {
  live spare = setup.minutes_spare()

  if not setup.fits() {
    <span class="badge danger fit">
      <Icon name={icons.triangle_alert}/>"{setup.minutes_short()} min short"
    </span>
  } else if @spare == 0 {
    <span class="badge warning fit">"Just fits"</span>
  } else {
    <span class="badge fit">"{@spare} min spare"</span>
  }
}

// A bar for the window, with a piece for each job. What doesn't fit runs on past a mark.
view FitMeter(setup: Setup) {
  live scale = F64(max(1, max(setup.minutes(), setup.window.minutes())))

  <div class="meter" aria-hidden="true">
    for timed in setup.jobs key timed.job.id {
      <span
        class.over={timed.timing is :squeezed_out}
        class.done={timed.job.is_done()}
        style.width="{100.0 * F64(timed.job.details.minutes) / @scale}%"
      ></span>
    }
    if not setup.fits() {
      <i style.left="{100.0 * F64(setup.window.minutes()) / @scale}%"></i>
    }
  </div>
}
