import test_tabs { BrowserTab, css }
import server/scenarios { wait }
import ../helpers/clock { set_clock, wait_until }
import ../helpers/page {
  buttons, drop, move_up, notices, open_settings, says, set_length, sign, starts, titles,
}
import ../helpers/sample_shows { show_to_call }
import ../main { play }

with scenarios, test_tabs

const chat_has_started = "“Chat” has started, so it can't be moved, dropped or given another area, and nothing can go ahead of it."

fn publish(tab: BrowserTab) {
  wait(1s)
  tab.click("Publish")
}

test "what's to come can be reshuffled on air, and what has started can be renamed or retimed" {
  play(() => {
    show = show_to_call()
    show.press_at(["07:00", "07:10"])
    set_clock("07:12")
    tab = show.open(show.producer)
    tab.click("Change Pancakes")
    expect tab.is_visible("Edit segment") and not tab.is_visible("Drop to standby")
    tab.click("Edit segment")
    tab.type("Title", "Crêpes")
    tab.type(css("dialog [inputmode]"), "8")
    tab.click("Preview")
    publish(tab)
    expect titles(tab) == "Crêpes Chat Curry Weather" and not tab.is_visible("Publish")
    expect tab.texts(css(".length"))[0] == "Ran 07:00–07:10 · 10 min, planned 8"

    set_length(tab, "Chat", "6")
    expect notices(tab)[..2] == ["Curry", "Needs 9 min, and would have 6 instead of 10."]
    tab.click("Discard")

    tab.click("Put back Puppies")
    publish(tab)
    expect titles(tab) == "Crêpes Chat Puppies Curry Weather"
    expect starts(tab) == "07:00 07:10 07:20 07:25 07:35" and tab.is_visible("Needs 9 min, has 15")
    expect tab.texts(css(".drift")) == ["5 min over"]
    drop(tab, "Weather")
    publish(tab)
    expect tab.texts(css(".drift")) == ["On time"]
  })
}

test "a trial that goes ahead of the segment on air says why it can't be published" {
  play(() => {
    show = show_to_call()
    show.press_at(["07:00", "07:10"])
    set_clock("07:12")
    tab = show.open(show.producer)
    move_up(tab, "Curry")
    expect tab.is_visible("This can't be published") and notices(tab) == [chat_has_started]
    expect tab.count(css("[data-tip='Chat · 07:10–07:20']")) == 1
    publish(tab)
    expect tab.texts(css("[role=alert]")).any(it => it.contains(chat_has_started))
    expect titles(tab) == "Pancakes Curry Chat Weather"
    tab.click("Undo")
    expect titles(tab) == "Pancakes Chat Curry Weather"
  })
}

test "the clock moving on doesn't put a preview out of date, though its figures follow" {
  play(() => {
    show = show_to_call()
    show.press_at(["07:00"])
    set_clock("07:12")
    (tab, floor) = (show.open(show.producer), show.open(show.manager))
    drop(tab, "Chat")
    expect notices(tab) == [
      "Curry",
      "Needs 9 min, and would have 0 instead of 10.",
      "Clear the hob · Sam, 6 min",
      "Big pans · Sam, 3 min",
      "Curry may not be ready",
      "It's on any moment, and 9 min of its jobs aren't ticked.",
    ]

    wait_until("07:13")
    floor.set_network(:late_request(1500ms))
    floor.click("Next: Chat")
    tab.click("Publish")
    wait(3s)
    expect show.segment("Chat").is_standby and show.presses() == ["07:00"]
    expect says(floor, "got in first") and buttons(floor) == ["Next: Curry", "Back"]
  })
}

test "nor does it when an overrun changes what the preview says" {
  play(() => {
    show = show_to_call()
    show.press_at(["07:00", "07:10"])
    set_clock("07:16")
    tab = show.open(show.producer)
    set_length(tab, "Chat", "6")
    expect notices(tab)[1] == "Needs 9 min, and would have 6 instead of 10."
    wait_until("07:17")
    expect notices(tab)[1] == "Needs 9 min, and would have 7 instead of 10."
    tab.click("Publish")
    expect show.segment("Chat").minutes == 6
  })
}

test "a press that gets in first is kept, and the trial stays on the screen" {
  play(() => {
    show = show_to_call()
    show.press_at(["07:00"])
    set_clock("07:12")
    tab = show.open(show.producer)
    drop(tab, "Chat")
    if each(true, false) {
      tab.set_network(:late_request(1500ms))
      tab.click("Publish")
      show.press_at(["07:13"])
    } else {
      show.press_at(["07:13"])
      for _ in 0..2 { publish(tab) }
    }

    wait(3s)
    expect not show.segment("Chat").is_standby and show.presses() == ["07:00", "07:13"]
    expect titles(tab) == "Pancakes Curry Weather" and notices(tab) == [chat_has_started]
    expect sign(tab) == "On air | Sofa · Chat, until 07:23 | 3 min over"
  })
}

test "a press stops the next Publish once, even the producer's own, and even after a minute" {
  play(() => {
    show = show_to_call()
    show.press_at(["07:00"])
    set_clock("07:10")
    tab = show.open(show.producer)
    drop(tab, "Weather")
    if each(true, false) { tab.click("Next: Chat") } else { show.press_at(["07:10"]) }
    wait_until("07:11")
    tab.click("Publish")
    expect not show.segment("Weather").is_standby and says(tab, "changed since")
    publish(tab)
    expect show.segment("Weather").is_standby
  })
}

test "a called show keeps its times, and one that has ended offers nothing to add or put back" {
  play(() => {
    show = show_to_call()
    show.press_at(["07:00", "07:12", "07:22", "07:31"])
    set_clock("07:36")
    tab = show.open(show.producer)
    expect tab.is_visible("Add segment") and tab.is_visible("Put back Puppies")
    tab.click("End show")
    expect not tab.is_visible("Add segment") and not tab.is_visible("Put back Puppies")
    expect tab.is_visible("The show has ended, so nothing can be added or put back.")

    open_settings(tab)
    for field in ["On air", "Crew call"] { tab.type(field, "08:00") }
    tab.click("Save")
    expect tab.has_text(css("dialog"), "its day and times can't be changed")
  })
}
