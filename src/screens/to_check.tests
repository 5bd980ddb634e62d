// Finished work that has to be checked, and what each screen says of it.
import calls { Seen }
import test_tabs { BrowserTab, css }
import server/scenarios { kill, move_clock, start, wait }
import ../account { signed_in }
import ../helpers/clock { wait_until }
import ../helpers/page { notices, open_settings, statuses }
import ../helpers/sample { Sample }
import ../helpers/sample_shows { early_show, empty_show, full_crew_show, timed, tuesday_show }
import ../jobs
import ../main { play }
import ../old_release
import ../people

with scenarios, test_tabs

fn early_with_pans() -> Sample {
  show = early_show()
  show.add_job("Pancakes", "Big pans", 10, show.id_of("Sam"))
  show
}

fn move_to(show: Sample, date: Str) {
  show.reschedule(timed(show.board().show.details.title, date, "06:00", "07:00"))
  wait(3s)
}

test "a tick is only good for the day that it was made for, whatever the title and the times" {
  play(() => {
    show = early_with_pans()
    (sam, gallery) = (show.open(show.sam), show.open(show.producer))
    sam.click("Big pans")
    open_settings(gallery)
    gallery.type("Title", "Sunrise")
    gallery.type("Crew call", "05:30")
    expect gallery.count(css("dialog .alert")) == 0
    gallery.click("Save")
    wait(3s)
    expect statuses(sam) == ["Done"]

    open_settings(gallery)
    gallery.type("Day", "2027-03-08")
    expect gallery.texts(css("dialog .alert"))
      == ["“Big pans” would need checking, having been done for another day."]
    gallery.click("Save")
    wait(3s)
    expect statuses(sam) == ["Done, check it"] and sam.is_checked("Big pans")
    expect sam.texts(css(".recheck p")) == ["You did this for another day (March 1, 2027)."]
    expect notices(gallery)
      == ["Big pans", "Sam did this for another day (March 1, 2027), and should check it."]

    sam.click("Big pans is still good")
    expect statuses(sam) == ["Done"]
    move_to(show, "2027-03-09")
    expect statuses(sam) == ["Done, check it"]

    // It's marked already, so no other day would mark it afresh.
    open_settings(gallery)
    gallery.type("Day", "2027-03-10")
    expect gallery.count(css("dialog .alert")) == 0
    move_to(show, "2027-03-08")
    expect statuses(sam) == ["Done"]
  })
}

test "a tick that a new day overtakes is kept, and the job has to be checked" {
  play(() => {
    show = early_with_pans()
    tab = show.open(show.sam)
    tab.set_network(:offline)
    tab.click("Big pans")
    move_to(show, "2027-03-08")
    tab.set_network(:ok)
    wait(20s)
    expect tab.is_checked("Big pans") and statuses(tab) == ["Done, check it"]
  })
}

test "a tick or a Still good that a reshuffle overtakes is kept, and the job has to be checked" {
  play(() => {
    show = tuesday_show()
    tab = show.open(show.sam)
    for (press, area) in [("Tune the drums", "Sofa"), ("Tune the drums is still good", "Kitchen")] {
      tab.set_network(:offline)
      tab.click(press)
      show.move_to_area("Band", area)
      tab.set_network(:ok)
      wait(20s)
      expect tab.is_checked("Tune the drums") and tab.is_visible("Done, check it")
    }
  })
}

test "a tick that the old release saved is for the day that its show was on then" {
  old_release.play(() => {
    show = old_release.show("Midweek")
    expect statuses(show.open(show.sam)) == ["Done"]
    for date in ["2027-03-08", "2027-03-09", "2027-03-03", "2027-03-08"] {
      move_to(show, date)
      kill()
      start([])
      expect statuses(show.open(show.sam))
        == [if date == "2027-03-03" { "Done" } else { "Done, check it" }]
    }

    tab = show.open(show.sam)
    tab.click("Irons is still good")
    expect statuses(tab) == ["Done"]
  })
}

test "work that was on standby when the day changed is named as it comes back, for that reason" {
  play(() => {
    show = early_with_pans()
    show.sam.send(show.ticking("Big pans", true))
    show.producer.send(show.publishing("Pancakes", :drop))
    move_to(show, "2027-03-08")
    expect show.open(show.sam).texts(css(".on-standby small"))
      == ["Pancakes has been dropped for now.", "You did this for another day (March 1, 2027)."]
    tab = show.open(show.producer)
    tab.click("Put back Pancakes")
    expect notices(tab)
      == ["“Big pans” would need checking", "It's already done, but for another day."]
  })
}

test "a job that has a new day and a new area is given both reasons" {
  play(() => {
    show = early_with_pans()
    show.sam.send(show.ticking("Big pans", true))
    show.move_to_area("Pancakes", "Off set")
    move_to(show, "2027-03-08")
    tab = show.open(show.sam)
    expect tab.texts(css(".recheck p")) == [
      "You did this for another day (March 1, 2027).",
      "A reshuffle has changed how the area is used since you did this.",
    ]
    expect notices(show.open(show.producer))[1]
      == "Sam did this for another day (March 1, 2027) and before a reshuffle changed how its area is used, and should check it."
    move_to(show, "2027-03-01")
    expect tab.texts(css(".recheck p"))
      == ["A reshuffle has changed how the area is used since you did this."]
  })
}

test "the preview that puts it back gives both too, though the job is also squeezed out" {
  play(() => {
    show = full_crew_show(has_standby: false)
    signed_in("Priya").send(show.ticking("Mugs", true))
    show.producer.send(show.publishing("Chat", :drop))
    move_to(show, "2027-03-02")
    show.move_to_area("Pancakes", "Sofa")
    tab = show.open(show.producer)
    tab.click("Put back Chat")
    expect tab.is_visible("1 setup gets squeezed out")
    expect notices(tab) == [
      "Chat",
      "Needs 4 min, and would have 0.",
      "Mugs · Priya, 4 min (already done)",
      "“Mugs” would need checking",
      "It's already done, but for another day, and this changes how its area is used.",
    ]
  })
}

// Jo has done her only job, for Curry, and Waffles hasn't been moved ahead of it yet.
fn cooking_show() -> Sample {
  show = empty_show(timed("Brunch", "2027-03-02", "06:00", "07:00"))
  show.add_segment("Chat", 10, "Sofa")
  show.add_segment("Curry", 10, "Kitchen")
  show.add_segment("Waffles", 5, "Kitchen")
  show.add_job("Curry", "Big pans", 10, show.id_of("Jo"))
  show.jo.send(show.ticking("Big pans", true))
  show
}

fn put_waffles_first(show: Sample) {
  show.producer.send(show.publishing("Waffles", :move_before(show.segment("Chat").id)))
}

// What heads Jo's own list, which has to be what heads her card on the Crew tab.
fn jos_heading(show: Sample) -> Text {
  (own, crew) = (show.open(show.jo), show.open(show.manager, "?tab=crew"))
  heading = own.texts(css(".readable > label"))
  expect crew.texts(css("[aria-label=Jo] hgroup p")) == heading
  for tab in [own, crew] { tab.close() }
  heading.join("")
}

test "a preview names a finished job to check once" {
  play(() => {
    show = cooking_show()
    tab = show.open(show.producer)
    for key in ["space", "up", "up", "space"] { tab.press_in("Move Waffles", key) }
    expect notices(tab) == [
      "“Big pans” would need checking",
      "It's already done, but this changes how its area is used.",
    ]
  })
}

test "a list's heading counts the work to check" {
  play(() => {
    show = cooking_show()
    expect jos_heading(show) == "All done"
    put_waffles_first(show)
    expect jos_heading(show) == "1 to check"
    show.add_job("Chat", "Mugs", 4, show.id_of("Jo"))
    expect jos_heading(show) == "1 of 2 done · 4 min of work left · 1 to check"
    show.producer.send(show.publishing("Curry", :drop))
    expect jos_heading(show) == "0 of 1 done · 4 min of work left"
  })
}

type Progress = to_do | done | to_check

fn bring_to(show: Sample, title: Str, progress: Progress) {
  job = show.job(title)
  var seen = show.board().show.briefing_for(job)
  if progress is :to_check { seen.day = seen.day.plus_days(1) else never }
  show.jo.send(Server.jobs.set_done(job.id, show.id, Seen.of(seen), progress is not :to_do))
}

test "whatever state each job is in, the heading agrees with the rows under it" {
  set_time_limit(2m)
  play(() => {
    show = cooking_show()
    show.add_job("Chat", "Mugs", 10, show.id_of("Jo"))
    show.add_job("Waffles", "Irons", 10, show.id_of("Jo"))
    if each(false, true) { show.producer.send(show.publishing("Waffles", :drop)) }
    tab = show.open(show.jo)
    for n in 0..27 {
      for i, title in ["Mugs", "Big pans", "Irons"] {
        bring_to(show, title, Progress.all[n / 3.pow(i) % 3])
      }

      wait(3s)
      rows = statuses(tab)
      done = rows.count(it => it.starts_with("Done"))
      to_check = rows.count(it => it == "Done, check it")
      var parts = List<Text>()
      if done < rows.size {
        parts.push("{done} of {rows.size} done · {(rows.size - done) * 10} min of work left")
      }

      if to_check > 0 { parts.push("{to_check} to check") }
      expect jos_heading(show)
        == if rows.all(it => it == "Done") { "All done" } else { parts.join(" · ") }
    }
  })
}

test "all through a show, work to check has an unticked job's cue, and finished work has none" {
  set_time_limit(3m)
  play(() => {
    move_clock(-24h)
    show = empty_show(timed("Brunch", "2027-03-01", "06:00", "07:00"))
    for (title, area) in [
      ("Chat", "Sofa"), ("Curry", "Kitchen"), ("Papers", "Sofa"), ("Waffles", "Kitchen"),
    ] {
      show.add_segment(title, 10, area)
    }

    for progress in Progress.all {
      show.add_job("Waffles", "Job {progress.name}", 1, show.id_of("Jo"))
      bring_to(show, "Job {progress.name}", progress)
    }

    (tab, is_called) = (show.open(show.jo), each(false, true))
    for (at, has_press) in [
      ("06:30", false),
      ("07:00", true),
      ("07:10", true),
      ("07:20", true),
      ("07:31", false),
      ("07:32", true),
    ] {
      if is_called and has_press { show.press_at([at]) }
      wait_until(at)
      given = [1, 2, 3].map(row => tab.texts(css(".mine li:nth-child({row}) .cue")))
      expect statuses(tab)[1..] == ["Done", "Done, check it"]
      expect given[0].size == 1 and given[1].is_empty() and given[2] == given[0]
    }
  })
}

test "work that a leaver would have checked is put to someone else, and stays as they left it" {
  play(() => {
    show = cooking_show()
    put_waffles_first(show)
    job = show.job("Big pans")
    show.producer.send(Server.people.set_disabled(show.id_of("Jo"), true))
    tab = show.open(show.manager, "?tab=order")
    expect notices(tab) == [
      "Big pans",
      "Jo did this before a reshuffle changed how its area is used. Jo is no longer a stagehand, so someone else needs to look at it.",
    ]

    tab.click("Setups")
    expect statuses(tab) == ["Done, check it"] and not tab.is_visible("Change Big pans")
    expect show.manager.send(show.editing_job("Big pans", it => { it.minutes = 5 })) fails e
      and e.message.contains("has been ticked off")
    expect show.manager.send(Server.jobs.delete(show.id, job.id, Seen.of(job.details))) fails e
      and e.message.contains("has been ticked off")
    for is_done in [false, true] {
      expect show.manager.send(show.ticking("Big pans", is_done)) fails e and e.kind is :forbidden
    }

    expect show.job("Big pans") == job
  })
}

test "however someone stops being a stagehand, the panel asks nothing more of them" {
  play(() => {
    show = cooking_show()
    jo_id = show.id_of("Jo")
    (leaving, returning) = each(
      (Server.people.set_disabled(jo_id, true), Server.people.set_disabled(jo_id, false)),
      (Server.people.set_role(jo_id, :newcomer), Server.people.set_role(jo_id, :stagehand)),
      (Server.people.set_role(jo_id, :floor_manager), Server.people.set_role(jo_id, :stagehand)),
    )
    (is_reshuffled, is_moved) = (each(false, true), each(false, true))
    if is_reshuffled { put_waffles_first(show) }
    if is_moved { move_to(show, "2027-03-08") }

    tab = show.open(show.producer)
    for (call, has_left) in [(leaving, true), (returning, false)] {
      show.producer.send(call)
      wait(3s)
      (said, is_marked) = (notices(tab).join(" "), is_reshuffled or is_moved)
      expect said.contains("reshuffle") == is_reshuffled
        and said.contains("another day") == is_moved
      expect said.contains("should check it") == (is_marked and not has_left)
      expect said.contains("Jo is no longer a stagehand, so someone else needs to look at it.")
        == (is_marked and has_left)
    }
  })
}
