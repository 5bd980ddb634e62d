import test_tabs { BrowserTab, css }
import time
import server/scenarios { wait }
import ../../share/plain_plan { plain_plan }
import ../../share/show { ShowDetails }
import ../account { signed_in }
import ../helpers/page { open_settings }
import ../helpers/sample { Sample }
import ../helpers/sample_shows { morning_of, timed, tuesday_show }
import ../main { play }
import ../shows

with scenarios, test_tabs

test "the producer makes a show, is told of mistakes, edits it and deletes it" {
  play(() => {
    tab = signed_in("producer").open_tab("/")
    expect tab.has_text(css(".empty"), "No shows are coming up.")
    tab.click("New show")
    tab.type("Crew call", "07:30")
    tab.click("Create show")
    expect tab.is_visible("The crew call can't be after the show starts.")
    tab.type("Crew call", "05:45")
    tab.type("Day", "2027-02-01")
    tab.click("Create show")
    expect tab.is_visible("That day has already passed.")
    tab.type("Day", "2027-03-03")
    tab.click("Create show")
    expect tab.is_visible("Wednesday, March 3, 2027 · Crew call 05:45 · On air 07:00–07:00")

    open_settings(tab)
    tab.type("Title", "Sunrise")
    tab.click("Save")
    expect tab.texts(css("h1")) == ["Sunrise"]

    open_settings(tab, "Delete show")
    tab.click("Delete")
    expect tab.has_text(css(".empty"), "No shows are coming up.")
  })
}

test "the cards go by date, and say whether the setups fit" {
  play(() => {
    show = tuesday_show()
    _ = show.producer.send(Server.shows.create(morning_of("2027-03-01")))
    tab = show.sam.open_tab("/")
    expect tab.texts(css(".show-card .badge")) == ["today", "tomorrow"]
    expect tab.texts(css(".show-card .status")) == ["No jobs yet", "Every setup fits"]
    expect not tab.is_visible("New show")

    show.producer.send(show.publishing("Papers", :drop))
    wait(3s)
    expect tab.texts(css(".show-card .status")) == ["No jobs yet", "1 setup doesn't fit"]
    expect tab.is_visible("Tuesday, March 2, 2027 · 07:00–07:24") and tab.is_visible("4 segments")
  })
}

test "a day's cards go by when they're on air, and yesterday's shows don't crowd them out" {
  play(() => {
    show = tuesday_show()
    dawn = time.TimeOfDay.of(5, 30, 0) else never
    early = ShowDetails { ..morning_of("2027-03-02"), title: "Dawn", crew_call: dawn, on_air: dawn }
    _ = show.producer.send(Server.shows.create(early))
    for n in 0..each(0, 7) {
      _ = show.another(timed("Morning", "2027-03-01", "0{n}:30", "0{n + 1}:00"))
    }

    wait(20h)
    expect show.sam.open_tab("/").texts(css(".show-card h2")) == ["Dawn", "Morning"]
  })
}

test "a show that has gone out is only in the table" {
  play(() => {
    show = tuesday_show()
    show.producer.send(show.publishing("Papers", :drop))
    wait(40h)
    tab = show.sam.open_tab("/")
    expect tab.count(css(".show-card")) == 0
    expect tab.texts(css("tbody td")) == ["Morning", "Mar 2, 2027", "4", "24"]
  })
}

test "the producer is warned of a crew call that would squeeze a first setup" {
  play(() => {
    show = tuesday_show()
    show.add_job("Yoga", "Lay mats", 20, show.job("Clear the hob").details.stagehand_id)
    tab = show.open(show.producer)
    open_settings(tab)
    tab.type("Crew call", "06:48")
    expect tab.count(css("dialog .alert")) == 0
    tab.type("Crew call", "06:49")
    expect tab.is_visible("These times leave too little setup time for Yoga.")
  })
}

// Sam has 15 minutes of work for each of the first two segments. Returns the producer's tab.
fn edit_busy_show(show: Sample) -> BrowserTab {
  sam_id = show.job("Clear the hob").details.stagehand_id
  show.add_job("Pancakes", "Heat the griddle", 15, sam_id)
  show.add_job("Yoga", "Lay mats", 15, sam_id)
  tab = show.open(show.producer)
  open_settings(tab)
  tab
}

test "and of one that would need a stagehand in two places, though every setup fits" {
  play(() => {
    tab = edit_busy_show(tuesday_show())
    tab.type("Crew call", "06:45")
    expect tab.texts(css("dialog .alert")) == ["These times leave no free gap for “Lay mats”."]
  })
}

test "whatever the crew call, the dialog names each job that would lose its time, or its setup" {
  play(() => {
    show = tuesday_show()
    tab = edit_busy_show(show)
    var board = show.board()
    for minute in 30..60 {
      tab.type("Crew call", "06:{minute}")
      board.show.details.crew_call = time.TimeOfDay.of(6, minute, 0) else never
      warnings = tab.texts(css("dialog .alert")).join(" ")
      for setup in plain_plan(board.show, board.jobs, 0) {
        is_squeezed = setup.jobs.any(it => it.timing is :squeezed_out)
        expect warnings.contains(setup.segment.title) == is_squeezed
        for it in setup.jobs {
          expect warnings.contains(it.job.details.title) == (it.timing is :clash)
        }
      }
    }
  })
}
