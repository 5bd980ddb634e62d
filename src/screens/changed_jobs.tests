// A press on a job that has changed on its stagehand's screen is stopped once.
import test_tabs { BrowserTab, css }
import server/scenarios { move_clock, wait }
import ../helpers/page { says, statuses }
import ../helpers/sample { Sample }
import ../helpers/sample_shows { early_show, full_crew_show, timed, tuesday_show }
import ../main { play }

with scenarios, test_tabs

fn with_griddle() -> Sample {
  show = full_crew_show()
  show.add_job("Pancakes", "Griddle", 5, show.id_of("Sam"))
  show
}

fn let_pass(time: Duration) {
  wait(3s)
  move_clock(time)
  wait(6s)
}

// Presses a control, and returns whether that was saved. The page has to say so if it wasn't, and
// only then.
fn is_saved(show: Sample, tab: BrowserTab, control: Str) -> Bool {
  (before, sam_id) = (show.board().jobs, show.id_of("Sam"))
  tab.click(control)
  wait(1s)
  after = show.board().jobs
  expect says(tab, "this has changed since") == (after == before)
  for job in after.filter(it => it.details.stagehand_id == sam_id) {
    expect tab.is_checked(job.details.title) == job.is_done()
  }

  after != before
}

fn is_stopped_once(show: Sample, tab: BrowserTab, control: Str) -> Bool {
  not is_saved(show, tab, control) and is_saved(show, tab, control)
}

test "a tick is stopped once if the job has just changed on the screen" {
  play(() => {
    show = tuesday_show()
    tab = show.open(show.sam)
    show.edit_job("Clear the hob", it => { it.minutes = 2 })
    wait(3s)
    tab.click("Clear the hob")
    expect says(tab, "has changed since") and not tab.is_checked("Clear the hob")
    tab.click("Clear the hob")
    expect show.job("Clear the hob").is_done()
  })
}

test "a tick is stopped once if its segment has changed area while the work was being done" {
  play(() => {
    show = tuesday_show()
    tab = show.open(show.sam)
    show.move_to_area("Band", "Sofa")
    wait(3s)
    tab.click("Tune the drums")
    expect says(tab, "has changed since") and not tab.is_checked("Tune the drums")
    tab.click("Tune the drums")
    expect tab.is_visible("Done")
  })
}

test "a tick is stopped once if the show has changed day while the work was being done" {
  play(() => {
    show = early_show()
    show.add_job("Pancakes", "Big pans", 10, show.id_of("Sam"))
    tab = show.open(show.sam)
    show.reschedule(timed("Early", "2027-03-08", "06:00", "07:00"))
    wait(3s)
    tab.click("Big pans")
    expect says(tab, "has changed since") and not tab.is_checked("Big pans")
    tab.click("Big pans")
    expect statuses(tab) == ["Done"]
  })
}

test "a new title stops a tick long afterwards, though other jobs have been ticked since" {
  play(() => {
    show = with_griddle()
    tab = show.open(show.sam)
    show.edit_job("Big pans", it => { it.title = "Big wok" })
    let_pass(each(11m, 3h))
    expect is_saved(show, tab, "Griddle") and is_saved(show, tab, "Clear the hob")
    expect is_stopped_once(show, tab, "Big wok")
  })
}

test "so does a new area, for each of the segment's jobs" {
  play(() => {
    show = with_griddle()
    tab = show.open(show.sam)
    show.move_to_area("Curry", "Stage")
    let_pass(11m)
    expect is_saved(show, tab, "Griddle")
    expect is_stopped_once(show, tab, "Clear the hob") and is_stopped_once(show, tab, "Big pans")
  })
}

test "with no change, no tick is stopped" {
  play(() => {
    show = with_griddle()
    tab = show.open(show.sam)
    for title in ["Griddle", "Clear the hob", "Big pans"] {
      let_pass(11m)
      expect is_saved(show, tab, title)
    }
  })
}

test "a change stops a tick wherever its stagehand has been since, and even if it was undone" {
  play(() => {
    show = with_griddle()
    tab = show.open(show.sam)
    show.edit_job("Big pans", it => { it.title = "Big wok" })
    wait(3s)
    show.edit_job("Big wok", it => { it.title = "Big pans" })
    wait(3s)
    match each("Crew", "Studio", "standby") {
      "standby" => show.producer.send(show.publishing("Curry", :drop))
      "Crew" => for it in ["Crew", "My jobs"] { tab.click(it) }
      else => {
        tab.click("Studio")
        tab.back()
      }
    }

    wait(3s)
    expect is_stopped_once(show, tab, "Big pans")
  })
}

test "a change that comes with the answer to another tick stops a tick too" {
  play(() => {
    show = with_griddle()
    tab = show.open(show.sam)
    tab.set_network(:late_reply(1500ms))
    tab.click("Griddle")
    show.move_to_area("Curry", "Stage")
    wait(5s)
    expect is_stopped_once(show, tab, "Big pans")
  })
}

test "a tick that the server refuses for a change isn't stopped for it again" {
  play(() => {
    show = with_griddle()
    tab = show.open(show.sam)
    tab.set_network(:late_request(1500ms))
    tab.click("Big pans")
    show.edit_job("Big pans", it => { it.title = "Big wok" })
    wait(5s)
    expect tab.has_text(css("[role=alert]"), "The floor manager has changed that job.")
    expect not tab.is_checked("Big wok") and is_saved(show, tab, "Big wok")
  })
}

test "a stop's notice stays through another job's tick, until the stopped one is saved" {
  play(() => {
    show = with_griddle()
    tab = show.open(show.sam)
    show.edit_job("Big pans", it => { it.title = "Big wok" })
    wait(3s)
    expect not is_saved(show, tab, "Big wok")
    tab.click("Griddle")
    expect show.job("Griddle").is_done() and says(tab, "this has changed since")
    expect is_saved(show, tab, "Big wok")
  })
}

test "a double press doesn't get past the stop" {
  set_time_limit(2m)
  play(() => {
    show = with_griddle()
    tab = show.open(show.sam)
    tab.click("Big pans")
    for area in ["Stage", "Sofa"] {
      show.move_to_area("Curry", area)
      wait(3s)
    }

    before = show.board().jobs
    control: Text =
      each("Clear the hob", css("strong", text: "Clear the hob"), "Big pans is still good")
    if each(true, false) {
      tab.double_click(control)
    } else {
      for _ in 0..2 { tab.tap(control) }
    }

    wait(3s)
    expect show.board().jobs == before and tab.has_text(css("[role=alert]"), "has changed")
    expect is_saved(show, tab, control)
  })
}

test "only the first Still good that a change brings takes a press at once" {
  play(() => {
    show = with_griddle()
    tab = show.open(show.sam)
    tab.click("Big pans")
    show.move_to_area("Curry", "Stage")
    has_changed_again = each(false, true)
    wait(3s)
    if not has_changed_again { expect is_saved(show, tab, "Big pans is still good") }
    show.move_to_area("Curry", "Sofa")
    let_pass(11m)
    expect is_saved(show, tab, "Griddle") and is_stopped_once(show, tab, "Big pans is still good")
  })
}

// ## Generated mornings

type Row = griddle | hob | pans

type Event =
  | press(Row)
  | retitle(Row)
  | move_curry
  | move_pancakes
  | move_day
  | drop_or_put_back_curry
  | look_at_crew
  | wait_long

type Events = List<Event> where 4 <= it.size <= 10

// All that a stagehand works from, worked out afresh from the order that these events keep.
fn instructions(show: Sample, job_id: Str) -> Text {
  board = show.board()
  job = board.jobs.first_where(it => it.id == job_id) else never
  (pancakes, own) = (
    show.segment("Pancakes"),
    board.show.segments.first_where(it => it.id == job.segment_id) else never,
  )
  follows_pancakes = own != pancakes and own.area_id == pancakes.area_id
  "{job.details.title} {board.show.details.date} {own.area_id else ""} {follows_pancakes}"
}

fn swap_area(show: Sample, title: Str) {
  is_in_kitchen = show.segment(title).area_id == show.area_id("Kitchen")
  show.move_to_area(title, if is_in_kitchen { "Stage" } else { "Kitchen" })
}

test "a tick is stopped just if its job has changed since the last press on it" (events: Events) {
  set_time_limit(3m)
  play(() => {
    show = with_griddle()
    ids = ["Griddle", "Clear the hob", "Big pans"].map(title => show.job(title).id)
    tab = show.open(show.sam)
    var has_changed = List.filled(ids.size, false)
    for n, event in events + Row.all.map(row => Event.press(row)) {
      before = ids.map(id => instructions(show, id))
      jobs = ids.map(id => copy (show.board().jobs.first_where(it => it.id == id) else never))
      match event {
        :press(row) => {
          expect is_saved(show, tab, jobs[Int(row)].details.title) != has_changed[Int(row)]

          // A stop's notice would stay until that same job is pressed again.
          if has_changed[Int(row)] { tab.click("Dismiss") }
          has_changed[Int(row)] = false
        }
        :retitle(row) => if not jobs[Int(row)].is_done() {
          show.edit_job(jobs[Int(row)].details.title, it => { it.title = "Job {n}" })
        }
        :move_curry => swap_area(show, "Curry")
        :move_pancakes => swap_area(show, "Pancakes")
        :move_day => show.reschedule(timed("Daybreak", "2027-04-{10 + n}", "06:00", "07:00"))
        :drop_or_put_back_curry => {
          is_standby = show.segment("Curry").is_standby
          show.producer.send(show.publishing("Curry", if is_standby { :put_back } else { :drop }))
        }
        :look_at_crew => for it in ["Crew", "My jobs"] { tab.click(it) }
        :wait_long => move_clock(1h)
      }

      wait(3s)
      for i, id in ids {
        if instructions(show, id) != before[i] { has_changed[i] = true }
      }
    }
  })
}
