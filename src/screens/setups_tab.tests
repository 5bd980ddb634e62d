import test_tabs { BrowserTab, css }
import server/scenarios { wait }
import ../helpers/clock { set_clock }
import ../helpers/page { notices, open_settings, pick, statuses }
import ../helpers/sample { Sample }
import ../helpers/sample_shows { full_crew_show, tuesday_show }
import ../jobs
import ../main { play }
import ../people

with scenarios, test_tabs

test "each setup has its window and its jobs' times, and only the floor manager gets the buttons" {
  play(() => {
    show = tuesday_show()
    tab = show.open(each(copy show.producer, copy show.sam), "?tab=setups")
    expect tab.texts(css(".window"))
      == ["Free 07:08–07:18, after Pancakes", "Free 07:12–07:25, after Yoga"]
    expect tab.texts(css(".total")) == ["Needs 9 min, has 10", "Needs 5 min, has 13"]
    expect tab.texts(css(".setup-job small")) == ["Sam · 4 min", "Jo · 5 min", "Sam · 5 min"]
    expect statuses(tab) == ["07:08–07:12", "07:12–07:17", "07:12–07:17"]
    expect tab.count(css(".setup button")) == 0
  })
}

test "the floor manager is warned of a job that won't fit, and can put it ahead of another" {
  play(() => {
    show = tuesday_show()
    tab = show.open(show.manager)
    tab.click("Add a job for Curry")
    tab.type("Job", "Warm the plates")
    tab.type("Minutes", "3")
    tab.type("Stagehand", "Jo")
    expect tab.is_visible("The setup would be 2 min short.")
    tab.click("Add job")
    expect tab.texts(css(".fit")) == ["2 min short", "8 min spare"]
    expect statuses(tab)[..3] == ["07:08–07:12", "07:12–07:17", "Squeezed out"]

    pick(tab, "Warm the plates", "Do it earlier")
    expect tab.texts(css(".setup-job .what span"))[..3]
      == ["Clear the hob", "Warm the plates", "Lay out spices"]
    expect statuses(tab)[..3] == ["07:08–07:12", "07:12–07:15", "Squeezed out"]
  })
}

test "two presses of Do it earlier both count, though the first hadn't been saved yet" {
  play(() => {
    show = tuesday_show()
    show.add_job("Curry", "Warm the plates", 1, show.job("Clear the hob").details.stagehand_id)
    tab = show.open(show.manager)
    tab.set_network(:offline)
    for job in ["Lay out spices", "Warm the plates"] { pick(tab, job, "Do it earlier") }
    tab.set_network(:ok)
    wait(20s)
    expect tab.texts(css(".setup-job .what span"))[..3]
      == ["Warm the plates", "Lay out spices", "Clear the hob"]
  })
}

test "the floor manager reassigns a leaver's job, and deletes another" {
  play(() => {
    show = tuesday_show()
    show.producer.send(
      Server.people.set_disabled(show.job("Lay out spices").details.stagehand_id, true)
    )
    tab = show.open(show.manager)
    expect tab.is_visible("Jo is no longer a stagehand · 5 min")
    pick(tab, "Lay out spices", "Edit or reassign")
    expect tab.is_visible("That leaves 1 min of the window.")
    tab.type("Stagehand", "Sam")
    tab.click("Save")
    expect statuses(tab) == ["07:08–07:12", "07:12–07:17", "07:17–07:22"]

    pick(tab, "Clear the hob", "Delete job")
    tab.click("Delete")
    expect statuses(tab) == ["07:08–07:13", "07:13–07:18"]
  })
}

test "a promoted stagehand can tick their jobs, and only the unfinished ones need someone else" {
  play(() => {
    show = full_crew_show(has_standby: false)
    show.producer.send(Server.people.set_role(show.id_of("Sam"), :floor_manager))
    (sam, tab) = (show.open(show.sam), show.open(show.manager))
    expect sam.is_visible("My jobs") and not tab.is_visible("My jobs")
    sam.click("My jobs")
    sam.click("Clear the hob")
    wait(3s)
    expect tab.texts(css("[aria-label=Curry] .setup-job small"))
      == ["Sam · 6 min", "Sam is no longer a stagehand · 3 min"]
    expect notices(show.open(show.manager, "?tab=order"))
      == ["Big pans", "Sam is no longer a stagehand, so it needs someone else."]
    pick(tab, "Big pans", "Edit or reassign")
    expect tab.texts(css("dialog option")) == ["Choose…", "No longer a stagehand", "Jo", "Priya"]
  })
}

test "a job that's ticked while it's being edited stays as it was done" {
  play(() => {
    show = tuesday_show()
    tab = show.open(show.manager)
    pick(tab, "Clear the hob", "Edit or reassign")
    tab.type("Minutes", "2")
    show.sam.send(show.ticking("Clear the hob", true))
    wait(3s)
    tab.click("Save")
    expect tab.has_text(css("dialog"), "That job has been ticked off")
    tab.click("Cancel")
    expect statuses(tab)[0] == "Done" and not tab.is_visible("Change Clear the hob")
  })
}

test "a copied show's jobs are repeated once, unticked, for the segments that have none" {
  play(() => {
    tuesday = tuesday_show()
    tuesday.sam.send(tuesday.ticking("Clear the hob", true))
    gallery = tuesday.open(tuesday.producer)
    open_settings(gallery, "Copy to another day")
    gallery.click("Make the copy")
    expect gallery.is_visible("Wednesday, March 3, 2027 · Crew call 06:30 · On air 07:00–07:30")

    wednesday = Sample { ..tuesday, id: gallery.address().strip_prefix("/shows/") else never }
    wednesday.add_job("Band", "Set the piano", 2, tuesday.job("Clear the hob").details.stagehand_id)
    floor = wednesday.open(wednesday.manager)
    floor.click("Repeat 2 jobs")
    wednesday.manager.send(Server.jobs.repeat(wednesday.id))
    wait(3s)
    expect statuses(floor) == ["07:08–07:12", "07:12–07:17", "07:12–07:14"]
    expect tuesday.job("Clear the hob").is_done() and tuesday.board().jobs.size == 3
  })
}

test "what's on air unticked, or may not be ready, is at the top until it's ticked" {
  play(() => {
    show = full_crew_show()
    expect notices(show.open(show.manager)).is_empty()
    show.press_at(["07:00", "07:05", "07:12"])
    set_clock("07:16")
    tab = show.open(show.manager)
    on_air: List<Text> = ["Chat is on air", "“Mugs” isn't ticked."]
    expect notices(tab)
      == on_air
        + ["Curry may not be ready", "It's on in 6 min, and 9 min of its jobs aren't ticked."]
    show.sam.send(show.ticking("Big pans", true))
    wait(3s)
    expect notices(tab) == on_air
  })
}

test "those notices are on a phone's first screen too, but aren't printed" {
  set_time_limit(2m)
  play(() => {
    show = full_crew_show()
    show.press_at(["07:00", "07:05", "07:12"])
    set_clock("07:16")
    tab = show.open(show.manager)
    tab.resize(390, 800)
    boxes = tab.bounding_boxes(css(".notice"))
    bottom = min(tab.bounding_boxes(css(".setup"))[0].y, tab.bounding_box(css("nav")).y)
    expect boxes.size == 2 and boxes.all(it => it.y + it.height <= bottom)
    tab.set_printing(true)
    expect not tab.is_visible("Chat is on air")
  })
}
