import test_tabs { css }
import server/scenarios { wait }
import ../../share/running_order { SegmentDetails }
import ../../share/spans { Minutes }
import ../helpers/clock { set_clock, wait_until }
import ../helpers/page { notices, open_settings, pick, statuses }
import ../helpers/sample { Sample }
import ../helpers/sample_shows { full_crew_show, tuesday_show }
import ../main { play }
import ../account { signed_in }
import ../people

with scenarios, test_tabs

test "the totals leave out segments that have no jobs, or are on standby" {
  play(() => {
    show = tuesday_show()
    show.sam.send(show.ticking("Clear the hob", true))
    tab = show.open(show.manager, "?tab=order")
    expect tab.texts(css(".stats dd")) == ["2 of 2", "1 of 3"]
      and tab.is_visible("Nothing needs attention")

    for title in ["Band", "Papers"] { show.producer.send(show.publishing(title, :drop)) }
    wait(3s)
    expect tab.texts(css(".stats dd")) == ["0 of 1", "1 of 2"]
      and not tab.is_visible("Nothing needs attention")
    expect notices(tab) == ["Curry is 5 min short", "There's no time for “Lay out spices”."]
  })
}

test "a clash and a leaver's job both need attention" {
  play(() => {
    show = tuesday_show()
    show.edit_job("Clear the hob", it => { it.minutes = 5 })
    show.edit_job("Tune the drums", it => { it.minutes = 13 })
    show.producer.send(
      Server.people.set_disabled(show.job("Lay out spices").details.stagehand_id, true)
    )
    expect notices(show.open(show.manager, "?tab=order")) == [
      "Lay out spices",
      "Jo is no longer a stagehand, so it needs someone else.",
      "Tune the drums",
      "Sam is needed for another setup then.",
    ]
    expect statuses(show.open(show.sam)) == ["07:08–07:13", "Clashes"]
  })
}

test "finished work stays ticked if another segment gets its area first, but has to be checked" {
  play(() => {
    show = tuesday_show()
    show.sam.send(show.ticking("Tune the drums", true))
    tab = show.open(show.producer)
    pick(tab, "Papers", "Edit segment")
    tab.type(css("dialog select"), "Stage")
    tab.click("Preview")
    expect tab.texts(css(".notice strong")) == ["“Tune the drums” would need checking"]
    tab.click("Publish")
    expect tab.has_text(css(".notice"), "Sam did this before a reshuffle")

    sam = show.open(show.sam)
    expect sam.is_checked("Tune the drums") and sam.is_visible("Done, check it")
    sam.click("Tune the drums is still good")
    expect statuses(sam) == ["07:08–07:12", "Done"]
  })
}

test "so does finished work whose segment goes to another area, but not one that has only moved" {
  play(() => {
    show = tuesday_show()
    show.sam.send(show.ticking("Tune the drums", true))
    show.producer.send(show.publishing("Yoga", :drop))
    expect show.open(show.sam).is_visible("Done")
    show.move_to_area("Band", "Off set")
    expect show.open(show.sam).is_visible("Done, check it")
  })
}

test "a short setup names the job with no time, then those unticked, and a new day names all three" {
  play(() => {
    show = full_crew_show(has_standby: false)
    show.add_job("Curry", "Spices", 2, show.id_of("Priya"))
    tab = show.open(show.producer)
    expect notices(tab) == ["Curry is 1 min short", "There's no time for “Spices”."]
    signed_in("Priya").send(show.ticking("Spices", true))
    wait(3s)
    expect notices(tab) == ["Curry is 1 min short", "“Clear the hob” and “Big pans” aren't ticked."]

    for title in ["Clear the hob", "Big pans"] { show.sam.send(show.ticking(title, true)) }
    wait(3s)
    open_settings(tab)
    tab.type("Day", "2027-03-02")
    expect tab.texts(css("dialog .alert")) == [
      "“Clear the hob”, “Big pans”, and “Spices” would need checking, having been done for another day.",
    ]
  })
}

// Chat is on air from 07:10, and Curry, which needs 9 minutes, follows it. Only Sam has jobs left.
fn with_chat_on_air(minutes: Minutes) -> Sample {
  show = full_crew_show()
  chat = SegmentDetails { ..show.segment("Chat").details(), minutes }
  show.producer.send(show.revising("Chat", chat))
  show.jo.send(show.ticking("Weather map", true))
  signed_in("Priya").send(show.ticking("Mugs", true))
  show.press_at(["07:00", "07:05", "07:10"])
  set_clock("07:10")
  show
}

fn not_ready(when: Str, minutes: Int) -> List<Text> {
  ["Curry may not be ready", "It's on {when}, and {minutes} min of its jobs aren't ticked."]
}

test "a setup that doesn't fit may not be ready either, and isn't called done until it is" {
  play(() => {
    show = with_chat_on_air(8)
    (panel, setups) = (show.open(show.manager, "?tab=order"), show.open(show.manager))
    expect notices(setups) == not_ready("in 8 min", 9)
    expect notices(panel)
      == ["Curry is 1 min short", "There's no time for “Big pans”."] + not_ready("in 8 min", 9)

    show.sam.send(show.ticking("Big pans", true))
    for (at, warning) in [
      ("07:12", List<Text>()),
      ("07:13", not_ready("in 5 min", 6)),
      ("07:18", not_ready("any moment", 6)),
    ] {
      wait_until(at)
      expect notices(setups) == warning
      expect notices(panel) == ["Curry is 1 min short", "“Clear the hob” isn't ticked."] + warning
    }

    show.sam.send(show.ticking("Clear the hob", true))
    wait(3s)
    expect notices(setups).is_empty()
    expect notices(panel) == ["Curry is 1 min short", "The jobs that run over are already done."]
  })
}

test "whatever its window and its ticks, a setup is warned of just if its work outlasts the wait" {
  set_time_limit(3m)
  play(() => {
    chat = each(10, 9, 8, 5, 2)
    show = with_chat_on_air(chat)
    (panel, setups) = (show.open(show.manager, "?tab=order"), show.open(show.manager))
    for minute in [10, 12, 13, 15, 18, 21] {
      set_clock("07:{minute}")
      for (has_hob, has_pans) in [(false, false), (false, true), (true, true), (true, false)] {
        show.sam.send(show.ticking("Clear the hob", has_hob))
        show.sam.send(show.ticking("Big pans", has_pans))
        wait(6s)
        work = (if has_hob { 0 } else { 6 }) + (if has_pans { 0 } else { 3 })
        left = max(0, 10 + chat - minute)
        when: Text = if left == 0 { "any moment" } else { "in {left} min" }
        warning = if work > left { not_ready(when, work) } else { [] }
        expect notices(setups) == warning

        said = notices(panel)
        is_short = max(chat, minute - 10) < 9
        expect said[if is_short { 2 } else { 0 }..] == warning
        expect said.join(" ").contains("already done") == (is_short and work == 0)
      }
    }
  })
}
