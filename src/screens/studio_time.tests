// One show has the studio at a time.
import calls { CallError }
import tasks
import test_tabs { BrowserTab, css }
import server/scenarios { move_clock, wait }
import ../../share/running_order { SegmentDetails }
import ../helpers/page { cues, drop, open_settings, says, set_length }
import ../helpers/sample_shows { early_show, empty_show, timed }
import ../main { play }
import ../old_release
import ../people { invited }
import ../shows

with scenarios, test_tabs

const early_is_in_the_way = "“Early” has the studio on 1 March 2027, 06:00–08:00."
const late_is_in_the_way = "“Late” has the studio on 1 March 2027, 08:10–08:30."

test "a show is only made once the one before it has ended, and the form keeps what was typed" {
  play(() => {
    early = early_show()
    tab = early.producer.open_tab("/")
    tab.click("New show")
    for (field, text) in [("Title", "Late"), ("Day", "2027-03-01"), ("On air", "08:30")] {
      tab.type(field, text)
    }

    for crew_call in ["07:30", "07:59"] {
      tab.type("Crew call", crew_call)
      tab.click("Create show")
      expect says(tab, early_is_in_the_way) and early.producer.send(Server.shows.list()).size == 1
      expect ["Title", "Day", "Crew call", "On air"].map(it => tab.value(it))
        == ["Late", "2027-03-01", crew_call, "08:30"]
    }

    tab.type("Crew call", "08:00")
    tab.click("Create show")
    expect tab.texts(css("h1")) == ["Late"] and tab.count(css(".overlap")) == 0
  })
}

test "a show isn't copied or moved onto another" {
  play(() => {
    early = early_show()
    tab = early.open(early.producer)
    open_settings(tab, "Copy to another day")
    tab.type("Day", "2027-03-01")
    tab.click("Make the copy")
    expect says(tab, early_is_in_the_way)
    tab.type("Day", "2027-03-02")
    tab.click("Make the copy")

    open_settings(tab)
    tab.type("Day", "2027-03-01")
    tab.click("Save")
    expect says(tab, early_is_in_the_way) and tab.value("Day") == "2027-03-01"
    expect early.producer.send(Server.shows.list()).map(it => "{it.date}")
      == ["2027-03-01", "2027-03-02"]
  })
}

test "a show doesn't grow into the next, by a segment, its times or a reshuffle" {
  play(() => {
    early = early_show()
    late = early.another(timed("Late", "2027-03-01", "08:10", "08:30"))
    tab = early.open(early.producer)
    tab.type("New segment", "Weather")
    tab.type("Minutes", "11")
    tab.click("Add segment")
    expect says(tab, late_is_in_the_way) and tab.value("New segment") == "Weather"
    expect early.titles() == ["Pancakes"]
    tab.type("Minutes", "10")
    tab.click("Add segment")
    expect early.titles() == ["Pancakes", "Weather"]

    expect early.reschedule(timed("Early", "2027-03-01", "06:00", "07:01")) fails e
      and e.message.contains(late_is_in_the_way)
    expect late.reschedule(timed("Late", "2027-03-01", "08:09", "08:30")) fails e
      and e.message.contains("“Early” has the studio on 1 March 2027, 06:00–08:10.")

    set_length(tab, "Pancakes", "61")
    tab.click("Publish")
    expect says(tab, late_is_in_the_way) and early.segment("Pancakes").minutes == 60
    expect tab.is_visible("Publish") and tab.is_visible("61 min")

    drop(tab, "Weather")
    set_length(tab, "Pancakes", "70")
    tab.click("Publish")
    expect early.segment("Pancakes").minutes == 70 and early.segment("Weather").is_standby
    expect early.producer.send(early.publishing("Weather", :put_back)) fails e
      and e.message.contains(late_is_in_the_way)
  })
}

test "a show that runs past midnight holds the next day's first minutes" {
  play(() => {
    night = empty_show(timed("Night", "2027-03-03", "23:00", "23:30"))
    night.add_segment("Film", 90, "Sofa")
    expect night.another(timed("Owls", "2027-03-04", "00:59", "02:00")) fails e
      and e.message.contains("“Night” has the studio on 3 March 2027, 23:00–01:00 the next day.")
    expect night.another(timed("Owls", "2027-03-04", "01:00", "02:00")) succeeds
  })
}

test "of two producers who take the same time at once, exactly one gets it" {
  play(() => {
    producers = [early_show().producer, invited("Pat", :producer).0]
    making = Server.shows.create(timed("Friday", "2027-03-05", "06:00", "07:00"))
    statuses =
      simulate(only: [], () => tasks.map_index(2, i => producers[i].post_call(making).status()))
    expect statuses.sorted() == [200, 400] and producers[0].send(Server.shows.list()).size == 2
  })
}

test "shows that were saved overlapping say so, give no Clear, and can be moved apart" {
  old_release.play(() => {
    (early, late) = (old_release.show("Early"), old_release.show("Late"))
    move_clock(-210m)  // to 06:30
    jo = early.open(early.jo)
    expect cues(jo) == ["Shows overlap: ask before going in"]
    jo.close()
    early.jo.send(early.ticking("Batter", true))  // or the panel would name it once Pancakes is on
    wait(70m)
    (sam, gallery) = (late.open(late.sam), early.open(early.producer))
    expect cues(sam) == ["Shows overlap: ask before going in"]
    expect sam.texts(css(".overlap"))
      == ["This show overlaps Early, which has the studio on 1 March 2027, 06:00–08:00."]
    expect gallery.texts(css(".overlap"))
      == ["This show overlaps Late, which has the studio on 1 March 2027, 07:30–08:10."]
    expect not gallery.is_visible("Nothing needs attention")

    late.reschedule(timed("Later", "2027-03-01", "07:30", "08:00"))
    late.add_job("Curry", "Spices", 2, late.id_of("Sam"))
    late.sam.send(late.ticking("Big pans", true))
    expect late.reschedule(timed("Later", "2027-03-01", "07:15", "08:00")) fails e
      and e.message.contains(early_is_in_the_way)
    late.reschedule(timed("Later", "2027-03-01", "07:45", "08:00"))
    wait(3s)
    expect sam.count(css(".overlap")) == 1 and gallery.texts(css(".overlap a")) == ["Later"]

    late.reschedule(timed("Later", "2027-03-01", "08:00", "08:00"))
    wait(3s)
    expect sam.count(css(".overlap")) == 0 and gallery.count(css(".overlap")) == 0
    expect gallery.is_visible("Nothing needs attention")
  })
}
