// A press on a job that has changed on its stagehand's screen is stopped once.
import test_tabs { BrowserTab, css }
import server/scenarios { move_clock, wait }
import ../main { play }
import ../sample { Sample, three_hander }

with scenarios, test_tabs

fn with_griddle() -> Sample {
  show = three_hander()
  show.add_job("Pancakes", "Griddle", 5, show.id_of("Sam"))
  show
}

fn let_pass(time: Duration) {
  wait(3s)
  move_clock(time)
  wait(6s)
}

// Presses a control, and returns whether that was saved. If it wasn't, the page has to say why.
fn is_saved(show: Sample, tab: BrowserTab, control: Str) -> Bool {
  (before, sam_id) = (show.board().jobs, show.id_of("Sam"))
  tab.click(control)
  wait(1s)
  after = show.board().jobs
  if after == before { expect tab.has_text(css("[role=alert]"), "has changed") }
  for job in after.filter(it => it.details.stagehand_id == sam_id) {
    expect tab.is_checked(job.details.title) == job.is_done()
  }

  after != before
}

fn is_stopped_once(show: Sample, tab: BrowserTab, control: Str) -> Bool {
  not is_saved(show, tab, control) and is_saved(show, tab, control)
}

test "a new title stops a tick long afterwards, though other jobs have been ticked since" {
  play(() => {
    show = with_griddle()
    tab = show.open(show.sam)
    show.retitle("Big pans", "Big wok")
    let_pass(each(11m, 3h))
    expect is_saved(show, tab, "Griddle") and is_saved(show, tab, "Clear the hob")
    expect is_stopped_once(show, tab, "Big wok")
  })
}

test "so does a new area, for each of the segment's jobs" {
  play(() => {
    show = with_griddle()
    tab = show.open(show.sam)
    show.move_to_area("Curry", "Stage")
    let_pass(11m)
    expect is_saved(show, tab, "Griddle")
    expect is_stopped_once(show, tab, "Clear the hob") and is_stopped_once(show, tab, "Big pans")
  })
}

test "with no change, no tick is stopped" {
  play(() => {
    show = with_griddle()
    tab = show.open(show.sam)
    for title in ["Griddle", "Clear the hob", "Big pans"] {
      let_pass(11m)
      expect is_saved(show, tab, title)
    }
  })
}
