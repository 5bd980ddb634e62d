import test_tabs { BrowserTab, becomes_true, css, open_blank_tab }
import server/scenarios { kill, start, wait }
import ../account { sign_in_by_form, signed_in }
import ../helpers/clock { set_clock, wait_until }
import ../helpers/page { buttons, cues, drop, notices, says, sign, statuses }
import ../helpers/sample_shows { full_crew_show, late_show, show_to_call, timed, tuesday_show }
import ../main { play }
import ../old_release

with scenarios, test_tabs

// A scene starts at 09:00 UTC on the day before the show.
const until_on_air = 22h + 10s

test "a stagehand's cues follow the cameras" {
  play(() => {
    show = tuesday_show()
    early = show.open(show.sam)
    expect early.count(css(".cue, .on-air")) == 0
    early.close()

    wait(until_on_air + 7m)
    tab = show.open(show.sam)
    expect tab.texts(css(".on-air span")) == ["Kitchen · Pancakes, until 07:08"]
    expect cues(tab) == ["On camera: keep out", "Window opens in 5 min"]
    wait(1m)
    expect tab.texts(css(".on-air span")) == ["Stage · Yoga, until 07:12"]
    expect cues(tab) == ["Clear for 10 more min", "On camera: keep out"]
  })
}

test "the show goes by the device's time zone" {
  play(() => {
    show = tuesday_show()
    wait(until_on_air + 5h + 26m)
    expect show.open(show.sam).count(css(".on-air")) == 0
    tab = open_blank_tab()
    tab.set_time_zone("America/New_York")
    tab.visit("/shows/{show.id}")
    sign_in_by_form(tab, "sam", "a-password")
    expect cues(tab) == ["Its window has closed", "On camera: keep out"]
  })
}

test "a reshuffle during the show is checked against the clock" {
  play(() => {
    show = tuesday_show()
    wait(until_on_air + 14m)
    show.sam.send(show.ticking("Clear the hob", true))
    tab = show.open(show.producer)
    expect tab.attribute(css(".area-2 .now"), "style") == "left: 52%;"
    expect notices(tab)
      == ["Curry may not be ready", "It's on in 4 min, and 5 min of its jobs aren't ticked."]
    drop(tab, "Curry")
    expect notices(tab)
      == ["Band may not be ready", "It's on in 4 min, and 5 min of its jobs aren't ticked."]
    drop(tab, "Pancakes")
    expect tab.is_visible("This changes what has gone out")
  })
}

test "a show that was saved before calling was added goes by the clock" {
  old_release.play_uncalled(() => {
    show = old_release.show("Daybreak")
    set_clock("07:12")
    tab = show.open(show.sam)
    expect tab.texts(css(".on-air span")) == ["Sofa · Chat, until 07:20"]
    expect cues(tab) == ["Clear for 8 more min", "Clear for 8 more min"]

    wait_until("07:21")
    floor = show.open(show.manager, "?tab=order")
    expect buttons(floor) == ["Go on air"] and not floor.is_visible("Nothing needs attention")
    expect notices(floor) == ["Curry is on air", "“Clear the hob” and “Big pans” aren't ticked."]
    for title in ["Clear the hob", "Big pans"] { tab.click(title) }
    wait(3s)
    expect floor.is_visible("Nothing needs attention")
  })
}

test "the sign says that it goes by the clock until someone calls the show" {
  play(() => {
    show = full_crew_show()
    set_clock("07:12")
    tab = show.open(each(copy show.manager, copy show.sam))
    expect sign(tab) == "On air | Sofa · Chat, until 07:20 | by the clock"
    show.press_at(["07:00", "07:05", "07:12"])
    wait(3s)
    expect sign(tab) == "On air | Sofa · Chat, until 07:22 | 2 min over"
  })
}

fn both(cue: Text) -> List<Text> { [cue, cue] }

test "an area is on camera until the next press, however long its segment overruns" {
  play(() => {
    show = show_to_call()
    show.press_at(["07:02"])
    set_clock("07:11")
    (sam, jo, floor) =
      (show.open(show.sam), show.open(show.jo), show.open(show.manager, "?tab=order"))
    expect cues(jo) == ["Clear for 1 more min"]
    for at in ["07:12", "07:15"] {
      wait_until(at)
      expect cues(sam) == both("On camera: keep out") and cues(jo) == ["On next, any moment"]
      expect notices(floor)
        == ["Chat may not be ready", "It's on any moment, and 4 min of its jobs aren't ticked."]
    }

    floor.click("Next: Chat")
    wait(3s)
    expect statuses(sam) == ["07:15–07:21", "07:21–07:24"]
    expect cues(sam) == both("Clear for 10 more min") and cues(jo) == ["On camera: keep out"]
    expect notices(floor) == ["Chat is on air", "“Mugs” isn't ticked."]
  })
}

test "a device's clock doesn't clear the area that's on camera, or hide its cue" {
  play(() => {
    show = show_to_call()
    show.press_at(["07:02"])
    set_clock(each("07:45", "05:55", "23:59"))
    expect cues(show.open(show.sam)) == both("On camera: keep out")
  })
}

test "jobs for the next segment are told to keep out if it's in the area that's on camera" {
  play(() => {
    show = show_to_call()
    show.producer.send(show.publishing("Chat", :drop))
    show.press_at(["07:00"])
    set_clock("07:12")
    expect cues(show.open(show.sam)) == both("On camera: keep out")
  })
}

test "jobs that have no window say so from the crew call on, unless their area is on camera" {
  play(() => {
    show = full_crew_show(has_standby: false)
    show.producer.send(show.publishing("Chat", :drop))
    expect notices(show.open(show.producer))
      == ["Curry is 9 min short", "There's no time for “Clear the hob” and “Big pans”."]
    sam = show.open(show.sam)
    for (at, given) in [
      ("05:59", List<Text>()),
      ("06:00", both("It has no window")),
      ("07:05", both("On camera: keep out")),
      ("07:15", both("It has no window")),
    ] {
      wait_until(at)
      expect statuses(sam) == both("Squeezed out") and cues(sam) == given
    }
  })
}

test "a page that has lost the server doesn't say Clear until it's back" {
  set_time_limit(2m)
  play(() => {
    show = show_to_call()
    if each(true, false) { show.press_at(["07:00", "07:10"]) }
    set_clock("07:15")
    (sam, jo) = (show.open(show.sam), show.open(show.jo))
    expect cues(sam) == both("Clear for 5 more min")
    is_servers_fault = each(true, false)
    if is_servers_fault { kill() } else { sam.set_network(:offline) }
    expect becomes_true(10s, () => cues(sam) == both("No connection: ask before going in"))
    for _ in 0..24 {
      wait(5s)
      expect cues(sam) == both("No connection: ask before going in")
    }

    expect cues(jo) == ["On camera: keep out"]
    if is_servers_fault { start([]) } else { sam.set_network(:ok) }
    expect becomes_true(30s, () => cues(sam) == both("Clear for 3 more min"))
  })
}

test "dismissing the notice of an outage doesn't bring Clear back" {
  set_time_limit(2m)
  play(() => {
    show = show_to_call()
    show.press_at(["07:00", "07:10"])
    set_clock("07:15")
    sam = show.open(show.sam)
    kill()
    expect becomes_true(10s, () => sam.is_visible("Dismiss"))
    sam.click("Dismiss")
    for _ in 0..60 {
      expect cues(sam) == both("No connection: ask before going in")
      wait(1s)
    }

    start([])
    show.press_at(["07:16"])
    always(
      () => not sam.has_text(css(".cue"), "Clear"),
      () => {
        expect becomes_true(30s, () => cues(sam) == both("On camera: keep out"))
      },
    )
    show.manager.send(show.taking_back())
    expect becomes_true(10s, () => cues(sam) == both("Clear for 4 more min"))
  })
}

test "a page whose tick is getting no answer doesn't say Clear" {
  play(() => {
    show = show_to_call()
    show.press_at(["07:00", "07:10"])
    set_clock("07:15")
    sam = show.open(show.sam)
    sam.set_network(:lost_request(99))
    sam.click("Clear the hob")
    expect becomes_true(10s, () => cues(sam) == both("No connection: ask before going in"))
  })
}

test "while a show overruns, the next one names it and gives no Clear" {
  set_time_limit(2m)
  play(() => {
    show = show_to_call()
    late = late_show(show)
    show.press_at(["07:10", "07:20"])
    set_clock("07:25")
    expect cues(show.open(show.sam)) == both("Clear for 5 more min")
    (sam, floor) = (late.open(late.sam), late.open(late.manager, "?tab=order"))
    expect sam.count(css(".other-on-air")) == 0 and floor.is_visible("Nothing needs attention")

    show.press_at(["07:30"])
    wait_until("07:36")
    expect sam.texts(css(".other-on-air")) == ["Showtime is on air in the studio."]
    expect cues(sam) == ["Shows overlap: ask before going in"]
    expect not floor.is_visible("Nothing needs attention")
    floor.click("Go on air")
    expect says(floor, "“Showtime” is on air.") and sign(floor) == ""

    show.press_at(["07:40"])
    wait_until("07:45")
    gallery = show.open(show.producer)
    gallery.click("End show")
    wait(3s)
    expect cues(sam) == ["Clear for 15 more min"] and sam.count(css(".other-on-air")) == 0
    floor.click("Go on air")
    wait(3s)
    expect gallery.count(css(".other-on-air")) == 0
    gallery.click("Back")
    expect says(gallery, "“Late” is on air.")
  })
}

test "No connection comes before Shows overlap, which returns with the server" {
  play(() => {
    show = full_crew_show(has_standby: false)
    late = show.another(timed("Late", "2027-03-01", "07:30", "08:00"))
    late.add_segment("Waffles", 10, "Kitchen")
    late.add_job("Waffles", "Irons", 5, late.id_of("Sam"))
    show.press_at(["07:00"])
    set_clock("07:35")
    sam = late.open(late.sam)
    expect cues(sam) == ["Shows overlap: ask before going in"]
    kill()
    expect becomes_true(10s, () => cues(sam) == ["No connection: ask before going in"])
    start([])
    expect becomes_true(30s, () => cues(sam) == ["Shows overlap: ask before going in"])
  })
}

test "work to check says to keep out, on a phone too, and can still be called good" {
  set_time_limit(2m)
  play(() => {
    show = full_crew_show()
    tab = show.open(signed_in("Priya"))
    tab.resize(390, 800)
    tab.click("Mugs")
    show.move_to_area("Pancakes", "Sofa")
    show.press_at(["07:00", "07:05"])
    wait_until("07:06")
    expect tab.is_visible("Done, check it") and cues(tab) == ["On camera: keep out"]
    cue = tab.bounding_box(css(".cue"))
    expect cue.x + cue.width <= 390.0 and cue.y + cue.height <= tab.bounding_box(css("nav")).y

    tab.click("Mugs is still good")
    expect statuses(tab) == ["Done"] and cues(tab).is_empty()
  })
}

test "work to check is clear, or told to ask, like the job beside it, but not on standby" {
  play(() => {
    show = full_crew_show()
    show.sam.send(show.ticking("Clear the hob", true))
    show.move_to_area("Curry", "Stage")
    show.press_at(["07:00"])
    set_clock("07:02")
    tab = show.open(show.sam)
    expect cues(tab) == both("Clear for 18 more min")
    tab.set_network(:offline)
    expect becomes_true(10s, () => cues(tab) == both("No connection: ask before going in"))
    show.producer.send(show.publishing("Curry", :drop))
    tab.set_network(:ok)
    expect becomes_true(30s, () => tab.count(css(".on-standby li")) == 3) and cues(tab).is_empty()
  })
}
