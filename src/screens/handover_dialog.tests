// Handing someone's jobs over from the Crew tab.
import test_tabs { BrowserTab, css }
import server/scenarios { kill, start, wait }
import ../account { signed_in }
import ../helpers/clock { set_clock, wait_until }
import ../helpers/page { cues, notices, sign }
import ../helpers/sample { Sample }
import ../helpers/sample_shows { full_crew_show }
import ../main { play }
import ../people

with scenarios, test_tabs

fn open_dialog(show: Sample, giver: Str, taker: Str) -> BrowserTab {
  tab = show.open(show.manager, "?tab=crew")
  tab.click("Hand over {giver}'s jobs")
  choose(tab, taker)
  tab
}

fn choose(tab: BrowserTab, taker: Str) { tab.type("Who takes them", taker) }
fn confirm(tab: BrowserTab) { tab.click(css("dialog .primary")) }
fn is_open(tab: BrowserTab) -> Bool { tab.count(css("dialog[open]")) == 1 }
fn figures(tab: BrowserTab) -> Text { tab.texts(css(".figures")).join("") }
fn warnings(tab: BrowserTab) -> List<Text> { tab.texts(css(".clashes")) }
fn cards(tab: BrowserTab) -> List<Text> { tab.texts(css(".crew h3")) }

// Each job's title and then its time, on a card or in a stagehand's own list.
fn rows(tab: BrowserTab, inside: Str) -> Text {
  tab.texts(css("{inside} .job-text > strong, {inside} .job-status")).join(" ")
}

test "Sam's jobs go to Priya, and every open page follows" {
  play(() => {
    show = full_crew_show()
    (sam, priya) = (show.open(show.sam), show.open(signed_in("Priya")))
    tab = open_dialog(show, "Sam", "Priya")
    expect figures(tab) == "3 jobs and 13 min will move." and warnings(tab).is_empty()
    expect tab.texts(css("dialog option")) == ["Choose…", "Jo", "Priya"]
    expect tab.texts(css(".moving small")) == ["Curry", "Curry", "Puppies, on standby"]
    expect tab.texts(css(".moving .number")) == ["6 min", "3 min", "4 min"]
    confirm(tab)
    wait(3s)
    for is_restarted in [false, true] {
      if is_restarted {
        kill()
        start([])
        for it in [tab, sam, priya] { it.reload() }
      }

      listed = "Mugs 06:00–06:04 Clear the hob 07:10–07:16 Big pans 07:16–07:19"
      expect rows(priya, ".mine") == listed and priya.texts(css(".on-standby strong")) == ["Pen"]
      expect not is_open(tab) and cards(tab) == ["Jo", "Priya"]
      expect rows(tab, "[aria-label=Priya]") == listed
      expect sam.has_text(css(".empty"), "You have no jobs in this show.")
    }
  })
}

test "a new clash is named for the taker who is chosen, and refuses nothing" {
  play(() => {
    show = full_crew_show()
    before = show.board()
    tab = open_dialog(show, "Sam", "Jo")
    expect warnings(tab) == ["“Weather map” would clash."]
    choose(tab, "Priya")
    expect warnings(tab).is_empty()
    tab.click("Cancel")
    expect not is_open(tab) and show.board() == before

    tab.click("Hand over Sam's jobs")
    confirm(tab)
    expect is_open(tab) and show.board() == before
    choose(tab, "Jo")
    confirm(tab)
    expect rows(tab, "[aria-label=Jo]")
      == "Weather map Clashes Clear the hob 07:10–07:16 Big pans 07:16–07:19"
    tab.click("Running order")
    expect tab.texts(css(".stats dd"))[0] == "3 of 3"
  })
}

test "a leaver's jobs go to an invitee, and on from there when the invitation is withdrawn" {
  play(() => {
    show = full_crew_show()
    show.producer.send(Server.people.set_disabled(show.id_of("Sam"), true))
    show.manager.send(Server.people.invite("Lee", "lee@example.com", :stagehand))
    panel = show.open(show.producer)
    needs: Text = "Sam is no longer a stagehand, so it needs someone else."
    expect notices(panel) == ["Clear the hob", needs, "Big pans", needs]
    confirm(open_dialog(show, "Sam", "Lee"))
    wait(3s)
    expect notices(panel).is_empty() and show.jobs_of("Lee").size == 3

    show.manager.send(Server.people.withdraw(show.id_of("Lee")))
    confirm(open_dialog(show, "A former invitee", "Priya"))
    expect show.jobs_of("Priya") == ["Clear the hob", "Big pans", "Pen", "Mugs"]
  })
}

test "only a floor manager is offered Hand over, and it isn't printed" {
  set_time_limit(2m)
  play(() => {
    show = full_crew_show()
    for other in [show.producer, show.sam] {
      theirs = show.open(other, "?tab=crew")
      expect cards(theirs).size == 3 and not theirs.screen().contains("Hand over")
    }

    tab = show.open(show.manager, "?tab=crew")
    expect tab.texts(css(".crew button")) == ["Hand over", "Hand over", "Hand over"]
    tab.set_printing(true)
    expect tab.is_visible("Big pans") and not tab.is_visible("Hand over Sam's jobs")
  })
}

test "a handover on air goes by the presses, and leaves them alone" {
  play(() => {
    show = full_crew_show()
    show.press_at(["07:00", "07:05", "07:12"])
    set_clock("07:13")
    priya = show.open(signed_in("Priya"))
    tab = open_dialog(show, "Sam", "Priya")
    confirm(tab)
    wait(3s)
    expect rows(priya, ".mine") == "Mugs 06:00–06:04 Clear the hob 07:12–07:18 Big pans 07:18–07:21"
    expect cues(priya) == ["On camera: keep out", "Clear for 9 more min", "Clear for 9 more min"]
    expect sign(tab) == "On air | Sofa · Chat, until 07:22 | 2 min over"
    expect show.presses() == ["07:00", "07:05", "07:12"]
  })
}

test "the warning follows the clock while a segment overruns" {
  play(() => {
    show = full_crew_show()
    show.press_at(["07:00", "07:05"])
    set_clock("07:12")
    tab = open_dialog(show, "Sam", "Jo")
    expect warnings(tab) == ["“Weather map” would clash."]

    // Jo now has the eight minutes from 07:05 before the kitchen is free.
    wait_until("07:13")
    expect warnings(tab).is_empty()
  })
}

test "the dialog says that finished jobs stay, and has nothing to confirm if they all are" {
  play(() => {
    show = full_crew_show()
    show.sam.send(show.ticking("Clear the hob", true))
    tab = open_dialog(show, "Sam", "Priya")
    expect figures(tab) == "2 jobs and 7 min will move. 1 finished job stays with Sam."
    expect tab.texts(css(".moving .number")) == ["3 min", "4 min"]
    confirm(tab)
    expect rows(tab, "[aria-label=Sam]") == "Clear the hob Done"
    tab.click("Hand over Sam's jobs")
    expect figures(tab) == "0 jobs and 0 min will move. 1 finished job stays with Sam."
    expect tab.is_disabled(css("dialog .primary"))
  })
}

test "someone whose jobs are all on standby has a card for floor managers alone, and not on paper" {
  set_time_limit(2m)
  play(() => {
    show = full_crew_show()
    show.producer.send(show.publishing("Curry", :drop))
    show.sam.send(show.ticking("Big pans", true))
    expect cards(show.open(show.producer, "?tab=crew")) == ["Jo", "Priya"]
    tab = show.open(show.manager, "?tab=crew")
    expect tab.texts(css("[aria-label=Sam] hgroup p")) == ["All their jobs are on standby"]
    tab.set_printing(true)
    expect tab.is_visible(css("[aria-label=Jo]")) and not tab.is_visible(css("[aria-label=Sam]"))
    tab.set_printing(false)

    tab.click("Hand over Sam's jobs")
    choose(tab, "Jo")
    expect figures(tab) == "2 jobs and 10 min will move. 1 finished job stays with Sam."
    confirm(tab)
    expect cards(tab) == ["Jo", "Priya"] and show.jobs_of("Sam") == ["Big pans"]
  })
}

test "a job that's added before a handover arrives stops it once, with the new figures" {
  play(() => {
    show = full_crew_show()
    rival = Sample { ..copy show, manager: people.invited("Flo", :floor_manager).0 }
    tab = open_dialog(show, "Sam", "Priya")
    is_on_its_way = each(true, false)
    if is_on_its_way {
      tab.set_network(:late_request(each(1s, 5s)))
      confirm(tab)
    }

    rival.add_job("Curry", "Oven gloves", 1, show.id_of("Sam"))
    wait(10s)
    if not is_on_its_way { confirm(tab) }
    expect tab.has_text(css("dialog"), "changed") and show.jobs_of("Priya") == ["Mugs"]
    expect figures(tab) == "4 jobs and 14 min will move."

    confirm(tab)
    expect not is_open(tab) and show.jobs_of("Sam").is_empty()
    expect show.jobs_of("Priya") == ["Clear the hob", "Big pans", "Pen", "Mugs", "Oven gloves"]
  })
}

test "a job that's added after a handover stays put when that's sent again" {
  play(() => {
    show = full_crew_show()
    tab = open_dialog(show, "Sam", "Priya")
    tab.set_network(each(:lost_reply(3), :repeat(5s)), only: "/_calls/jobs/hand_over")
    confirm(tab)
    expect show.jobs_of("Sam").is_empty()
    show.add_job("Chat", "Flowers", 2, show.id_of("Sam"))
    wait(30s)
    expect show.jobs_of("Sam") == ["Flowers"] and show.jobs_of("Priya").size == 4
    expect not is_open(tab) and rows(tab, "[aria-label=Sam]") == "Flowers 06:04–06:06"
  })
}

test "it also stays put if the page gave up, and the floor manager confirms again" {
  play(() => {
    show = full_crew_show()
    tab = open_dialog(show, "Sam", "Priya")
    tab.set_network(:lost_reply(99))
    confirm(tab)
    show.add_job("Chat", "Flowers", 2, show.id_of("Sam"))
    wait(1m)
    tab.set_network(:ok)
    wait(each(0s, 1m))
    confirm(tab)
    wait(5s)
    expect tab.has_text(css("dialog"), "Your earlier try was saved")
    expect show.jobs_of("Sam") == ["Flowers"] and show.jobs_of("Priya").size == 4
  })
}

test "the dialog outlasts its card, if someone else hands the same jobs over first" {
  play(() => {
    show = full_crew_show()
    tab = open_dialog(show, "Sam", "Priya")
    tab.set_network(:late_request(2s))
    confirm(tab)
    show.manager.send(show.handing_over(show.id_of("Sam"), show.id_of("Jo")))
    wait(5s)
    expect tab.has_text(css("dialog"), "none was handed over") and cards(tab) == ["Jo", "Priya"]
    expect figures(tab) == "0 jobs and 0 min will move." and show.jobs_of("Priya") == ["Mugs"]
  })
}

test "a taker who has just been disabled is refused, and the dialog says why" {
  play(() => {
    show = full_crew_show()
    tab = open_dialog(show, "Sam", "Priya")
    tab.set_network(:late_request(2s))
    confirm(tab)
    show.producer.send(Server.people.set_disabled(show.id_of("Priya"), true))
    wait(5s)
    expect tab.has_text(css("dialog"), "They can't be given jobs any more. Choose someone else.")
    expect tab.texts(css("dialog option")) == ["Choose…", "No longer a stagehand", "Jo"]
    expect show.jobs_of("Sam").size == 3
    choose(tab, "Jo")
    confirm(tab)
    expect show.jobs_of("Jo").size == 4
  })
}

test "the only stagehand who is left has nobody to hand over to, but can take a leaver's jobs" {
  play(() => {
    show = full_crew_show(has_standby: false)
    for name in ["Jo", "Priya"] {
      show.producer.send(Server.people.set_disabled(show.id_of(name), true))
    }

    nobody: Text = "There's no other stagehand. Add one under People."
    tab = show.open(show.manager, "?tab=crew")
    tab.click("Hand over Sam's jobs")
    expect figures(tab) == "2 jobs and 9 min will move." and tab.is_visible(nobody)
    expect tab.texts(css("dialog option")) == ["Choose…"]
    tab.click("Cancel")
    tab.click("Hand over Jo's jobs")
    expect tab.texts(css("dialog option")) == ["Choose…", "Sam"] and not tab.is_visible(nobody)
  })
}
