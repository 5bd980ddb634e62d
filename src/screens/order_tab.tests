import test_tabs { BrowserTab, css }
import server/scenarios { wait }
import ../../share/running_order { SegmentDetails }
import ../helpers/page { drop, move_up, notices, says, set_length, statuses, titles }
import ../helpers/sample_shows { tuesday_show }
import ../main { play }
import ../people { invited }

with scenarios, test_tabs

test "each segment has its start, its area and how its setup fits" {
  play(() => {
    show = tuesday_show()
    tab = show.open(show.producer)
    expect tab.texts(css(".segment time")) == ["07:00", "07:08", "07:12", "07:18", "07:25"]
    expect tab.texts(css(".segment .area-tag")) == ["Kitchen", "Stage", "Sofa", "Kitchen", "Stage"]
    expect tab.texts(css(".segment .reset small")) == ["Needs 9 min, has 10", "Needs 5 min, has 13"]
    expect tab.texts(css(".segment .fit")) == ["1 min spare", "8 min spare"]
  })
}

test "the producer adds a segment once, even if the reply is lost" {
  play(() => {
    show = tuesday_show()
    tab = show.open(show.producer)
    tab.type("New segment", "Quiz")
    tab.type("Minutes", "0")
    tab.click("Add segment")
    expect tab.is_visible("Enter whole minutes, from 1 to 240.")

    area = each("Sofa", "Off set")
    tab.type("Minutes", "3")
    tab.type("Area", area)
    tab.set_network(:lost_reply(1))
    tab.click("Add segment")
    wait(45s)
    expect show.titles()[4..] == ["Band", "Quiz"] and tab.value("New segment") == ""
    expect tab.texts(css(".segment .area-tag")).last() == area
    expect tab.has_text(css("hgroup"), "On air 07:00–07:33")
  })
}

test "a move is previewed for the producer alone, and reaches the crew when it's published" {
  play(() => {
    show = tuesday_show()
    show.sam.send(show.ticking("Clear the hob", true))
    (tab, floor) = (show.open(show.producer), show.open(show.manager, "?tab=order"))
    move_up(tab, "Curry")
    expect tab.is_visible("1 setup gets squeezed out")
      and tab.is_visible("1 finished job stays ticked.")
    expect notices(tab)
      == ["Curry", "Needs 9 min, and would have 4 instead of 10.", "Lay out spices · Jo, 5 min"]
    wait(3s)
    expect titles(floor) == "Pancakes Yoga Papers Curry Band" and not floor.is_visible("Move Curry")

    tab.click("Publish")
    wait(3s)
    expect titles(floor) == "Pancakes Yoga Curry Papers Band" and not tab.is_visible("Publish")
    expect floor.texts(css(".segment .fit")) == ["5 min short", "8 min spare"]
    expect show.job("Clear the hob").is_done()
  })
}

fn add_segment(tab: BrowserTab, title: Str) {
  tab.type("New segment", title)
  tab.type("Minutes", "3")
  tab.click("Add segment")
}

test "a new segment goes at the end, even if another has been moved there and not yet published" {
  play(() => {
    show = tuesday_show()
    tab = show.open(show.producer)
    for key in ["space", "down", "space"] { tab.press_in("Move Curry", key) }
    add_segment(tab, "Goodbye")
    expect titles(tab) == "Pancakes Yoga Papers Band Curry Goodbye"
    tab.click("Publish")
    expect show.titles().join(" ") == "Pancakes Yoga Papers Band Curry Goodbye"
  })
}

test "a new length is previewed too, and can be undone or discarded" {
  play(() => {
    show = tuesday_show()
    tab = show.open(show.producer)
    set_length(tab, "Papers", "5")
    expect tab.is_visible("No setup gets squeezed out") and tab.is_visible("Just fits")
    set_length(tab, "Yoga", "3")
    expect tab.is_visible("Needs 9 min, and would have 8 instead of 10.")
    tab.click("Undo")
    expect tab.is_visible("Just fits")
    tab.click("Discard")
    expect tab.is_visible("1 min spare") and show.segment("Papers").minutes == 6
  })
}

test "Publish stops once if a job has changed the preview under the producer's eyes" {
  play(() => {
    show = tuesday_show()
    tab = show.open(show.producer)
    set_length(tab, "Papers", "5")
    show.edit_job("Clear the hob", it => { it.minutes = 5 })
    wait(3s)
    tab.click("Publish")
    expect tab.is_visible("1 setup gets squeezed out") and show.segment("Papers").minutes == 6
    expect says(tab, "has changed since")
    tab.click("Publish")
    expect show.segment("Papers").minutes == 5
  })
}

test "a new length doesn't undo the title and the area that another producer has just published" {
  play(() => {
    (show, (pat, _)) = (tuesday_show(), invited("Pat", :producer))
    tab = show.open(show.producer)
    set_length(tab, "Papers", "7")
    on_tape = SegmentDetails { title: "Reviews", minutes: 6, area_id: none }
    pat.send(show.revising("Papers", on_tape))
    wait(3s)
    for _ in 0..2 { tab.click("Publish") }
    saved = copy show.board().show.segments[2]
    expect (saved.title, saved.minutes, saved.area_id) == ("Reviews", 7, none)
  })
}

test "a reshuffle whose reply is lost is published once" {
  play(() => {
    show = tuesday_show()
    tab = show.open(show.producer)
    move_up(tab, "Band")
    tab.set_network(:lost_reply(1), only: "/_calls/segments/publish")
    tab.click("Publish")
    wait(45s)
    expect show.titles().join(" ") == "Pancakes Yoga Papers Band Curry"
      and not tab.is_visible("Publish")
  })
}

test "a dropped segment waits on standby, to be put back or deleted" {
  play(() => {
    show = tuesday_show()
    show.sam.send(show.ticking("Tune the drums", true))
    tab = show.open(show.producer)
    for title in ["Yoga", "Papers", "Band"] { drop(tab, title) }
    tab.click("Publish")
    expect tab.texts(css(".standby small")) == ["4 min", "6 min", "5 min · 1 of 1 job done"]
    expect not tab.is_visible("Delete Band")

    tab.click("Put back Papers")
    expect notices(tab)[..2]
      == ["Curry still doesn't fit", "Needs 9 min, and would have 6 instead of 0."]
    tab.click("Put back Yoga")
    expect notices(tab) == ["Curry fits again", "Needs 9 min, and would have 10 instead of 0."]

    tab.click("Discard")
    tab.click("Delete Yoga")
    tab.click("Delete")
    expect show.titles() == ["Pancakes", "Papers", "Curry", "Band"]
  })
}

test "a preview marks a squeezed job that's already done, and where its window ends" {
  play(() => {
    show = tuesday_show()
    show.edit_job("Clear the hob", it => { it.minutes = 5 })
    show.sam.send(show.ticking("Clear the hob", true))
    tab = show.open(show.producer)
    drop(tab, "Papers")
    expect tab.texts(css(".lost-job"))
      == ["Clear the hob · Sam, 5 min (already done)", "Lay out spices · Jo, 5 min"]
    expect tab.attribute(css(".meter i"), "style") == "left: 40%;"
    expect tab.attribute(css(".meter .done"), "style") == "width: 50%;"
  })
}

test "a preview names a new clash, while the crew's lists stay as they're published" {
  play(() => {
    show = tuesday_show()
    show.edit_job("Tune the drums", it => { it.minutes = 4 })
    show.add_job("Band", "Run cables", 3, show.job("Lay out spices").details.stagehand_id)
    tab = show.open(show.producer)
    set_length(tab, "Curry", "1")
    expect notices(tab)
      == ["Jo would be needed elsewhere", "There'd be no free gap for “Run cables”."]
    tab.click("Crew")
    expect statuses(tab)[..2] == ["07:12–07:17", "07:17–07:20"]
    tab.click("Running order")
    expect tab.is_visible("Publish")
  })
}

test "a preview doesn't say that there'd be no gap for a job that's already done" {
  play(() => {
    show = tuesday_show()
    show.edit_job("Tune the drums", it => { it.minutes = 4 })
    show.add_job("Band", "Run cables", 3, show.job("Lay out spices").details.stagehand_id)
    show.jo.send(show.ticking("Run cables", true))
    tab = show.open(show.producer)
    set_length(tab, "Curry", "1")
    expect notices(tab).is_empty()
    tab.click("Publish")
    expect tab.is_visible("Nothing needs attention")
  })
}

test "putting a segment back warns of finished work whose area was used while it was away" {
  play(() => {
    show = tuesday_show()
    show.sam.send(show.ticking("Tune the drums", true))
    show.producer.send(show.publishing("Band", :drop))
    show.move_to_area("Papers", "Stage")
    tab = show.open(show.producer)
    expect tab.is_visible("Nothing needs attention")
    tab.click("Put back Band")
    expect tab.texts(css(".notice strong")) == ["“Tune the drums” would need checking"]
  })
}

test "the producer is asked before leaving a reshuffle unpublished" {
  play(() => {
    show = tuesday_show()
    tab = show.open(show.producer)
    drop(tab, "Papers")
    tab.click("Studio")
    expect tab.browser_messages() == ["Leave without publishing your reshuffle?"]
  })
}
