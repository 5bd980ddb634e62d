// Calling a show from its page, and the times that follow.
import test_tabs { BrowserTab, becomes_true, css }
import server/scenarios { kill, start, wait }
import ../helpers/clock { set_clock, wait_until }
import ../helpers/page { buttons, open_settings, says, sign, starts, statuses }
import ../helpers/sample_shows { show_to_call }
import ../main { play }

with scenarios, test_tabs

test "Go on air is offered from the crew call until the planned end, and never to a stagehand" {
  play(() => {
    show = show_to_call()
    (at, is_offered) = each(("05:59", false), ("06:00", true), ("07:34", true), ("07:35", false))
    set_clock(at)
    for caller in [show.producer, show.manager] {
      expect buttons(show.open(caller)) == if is_offered { ["Go on air"] } else { [] }
    }

    sam = show.open(show.sam)
    expect buttons(sam).is_empty()
    show.press_at(["07:00"])
    wait(3s)
    expect buttons(sam).is_empty() and sam.is_visible("On air")
  })
}

test "the segment on air runs on with the clock, and pushes the rest back" {
  play(() => {
    show = show_to_call()
    set_clock("07:02")
    (tab, first_screen) = (show.open(show.producer), show.jo.open_tab("/"))
    tab.click("Go on air")
    expect sign(tab) == "On air | Kitchen · Pancakes, until 07:12 | 2 min over"
    expect buttons(tab) == ["Next: Chat", "Back"] and starts(tab) == "07:02 07:12 07:22 07:32"

    wait_until("07:15")
    expect sign(tab) == "On air | Kitchen · Pancakes, until 07:15 | 5 min over"
    expect starts(tab) == "07:02 07:15 07:25 07:35"
    expect tab.has_text(css("hgroup"), "On air 07:02–07:40")
    expect first_screen.has_text(css(".show-card"), "07:02–07:40")
    expect tab.count(css("[data-tip='Pancakes · 07:02–07:15']")) == 1
  })
}

test "a press records the minute that has only just begun" {
  play(() => {
    show = show_to_call()
    set_clock("06:59")
    wait(57s)
    tab = show.open(show.manager)
    wait(3s)
    tab.click("Go on air")
    expect show.presses() == ["07:00"]
  })
}

test "an early press squeezes a setup, and Back undoes that without touching a tick" {
  play(() => {
    show = show_to_call()
    show.press_at(["07:00", "07:10"])
    set_clock("07:16")
    (tab, sam) = (show.open(show.producer), show.open(show.sam))
    sam.click("Clear the hob")
    wait_until("07:17")
    tab.click("Next: Curry")
    wait(3s)
    expect sign(tab) == "On air | Kitchen · Curry, until 07:27 | 3 min under"
    expect tab.is_visible("Needs 9 min, has 7")
    expect statuses(sam) == ["Done", "Squeezed out"]

    wait_until("07:18")
    tab.click("Back")
    wait(3s)
    expect sign(tab) == "On air | Sofa · Chat, until 07:20 | On time"
    expect starts(tab) == "07:00 07:10 07:20 07:30" and tab.is_visible("Needs 9 min, has 10")
    expect statuses(sam) == ["Done", "07:16–07:19"]

    for _ in 0..2 {
      tab.click("Back")
      wait(1s)
    }

    expect buttons(tab) == ["Go on air"]
    expect sign(tab) == "On air | Sofa · Chat, until 07:20 | by the clock"
    expect statuses(sam) == ["Done", "07:16–07:19"]
    open_settings(tab)
    tab.type("On air", "07:05")
    tab.click("Save")
    expect starts(tab) == "07:05 07:15 07:25 07:35"
  })
}

test "two people press for one segment on slow clocks, and then take turns" {
  play(() => {
    show = show_to_call()
    show.press_at(["07:02"])
    set_clock("07:01")
    (gallery, floor) = (show.open(show.producer), show.open(show.manager))
    floor.set_network(:late_request(1500ms))
    floor.click("Next: Chat")
    gallery.click("Next: Chat")
    wait(3s)
    expect says(floor, "Another press or a reshuffle got in first")
    kill()
    start([])
    gallery.reload()
    expect sign(gallery) == "On air | Sofa · Chat, until 07:12 | 8 min under"
    expect gallery.texts(css(".length"))[0] == "Ran 07:02–07:02 · 0 min, planned 10"
    expect floor.is_visible("Free 07:02–07:12, after Pancakes")

    wait(3s)
    floor.click("Next: Curry")
    wait(5s)
    gallery.click("Next: Weather")
    expect show.presses().size == 4
  })
}

test "a press or a Back counts once, if its reply is lost or it's sent or clicked twice" {
  play(() => {
    show = show_to_call()
    show.press_at(["07:00", "07:10"])
    set_clock("07:20")
    tab = show.open(show.manager)
    (button, presses) = each(("Next: Curry", 3), ("Back", 1))
    match each(0, 1, 2) {
      0 => {
        tab.set_network(:lost_reply(1))
        tab.click(button)
      }
      1 => {
        tab.set_network(:repeat(5s))
        tab.click(button)
      }
      else => tab.double_click(button)
    }

    wait(45s)
    expect show.presses().size == presses and not says(tab, "got in first")
  })
}

test "a show that has ended has its real and planned lengths, and its copy has neither" {
  play(() => {
    show = show_to_call()
    show.press_at(["07:00", "07:12", "07:22", "07:31"])
    set_clock("07:36")
    tab = show.open(show.producer)
    tab.click("End show")
    wait_until("07:40")
    expect sign(tab) == "Off air | Ended at 07:36 | 1 min over" and buttons(tab) == ["Back"]
    expect tab.texts(css(".length")) == [
      "Ran 07:00–07:12 · 12 min, planned 10",
      "Ran 07:12–07:22 · 10 min, planned 10",
      "Ran 07:22–07:31 · 9 min, planned 10",
      "Ran 07:31–07:36 · 5 min, planned 5",
    ]

    sam = show.open(show.sam)
    sam.click("Big pans")
    expect show.job("Big pans").is_done() and sam.count(css(".cue")) == 0

    open_settings(tab, "Copy to another day")
    tab.click("Make the copy")
    expect tab.has_text(css("hgroup"), "March 2, 2027 · Crew call 06:00 · On air 07:00–07:35")
    expect tab.texts(css(".length")) == ["10 min", "10 min", "10 min", "5 min"]
    expect sign(tab) == "" and buttons(tab).is_empty()
  })
}

test "a click that was on its way as someone else's press changed the button does nothing" {
  play(() => {
    show = show_to_call()
    show.press_at(["07:00"])
    set_clock("07:10")
    tab = show.open(show.manager)
    tab.hover("Next: Chat")
    wait(2s)
    show.producer.send(show.pressing("07:10"))
    expect becomes_true(2s, () => tab.is_visible("Next: Curry"))
    tab.click("Next: Curry")
    expect show.presses().size == 2
    wait(1s)
    tab.click("Next: Curry")
    expect show.presses().size == 3
  })
}
