import test_tabs { css }
import server/scenarios { wait }
import ../helpers/page { says, statuses }
import ../helpers/sample_shows { tuesday_show }
import ../main { play }
import ../people { invited }

with scenarios, test_tabs

test "a stagehand opens on their own jobs, in order, and the floor sees each tick" {
  play(() => {
    show = tuesday_show()
    (tab, floor) = (show.open(show.sam), show.open(show.manager, "?tab=crew"))
    expect tab.texts(css(".my-job strong")) == ["Clear the hob", "Tune the drums"]
    expect statuses(tab) == ["07:08–07:12", "07:12–07:17"]
    expect tab.texts(css(".purpose")) == ["Kitchen Curry, by 07:18", "Stage Band, by 07:25"]

    tab.click("Clear the hob")
    wait(3s)
    expect tab.texts(css(".is-next strong")) == ["Tune the drums"]
    expect floor.texts(css(".crew hgroup > *"))
      == ["Jo", "0 of 1 done · 5 min of work left", "Sam", "1 of 2 done · 5 min of work left"]
    expect statuses(floor) == ["07:12–07:17", "Done", "07:12–07:17"]

    tab.click("Clear the hob")
    expect tab.is_visible("0 of 2 done · 9 min of work left")
  })
}

test "a reshuffle reorders a stagehand's list, and their tick moves with its job" {
  play(() => {
    show = tuesday_show()
    (sam, jo) = (show.open(show.sam), show.open(show.jo))
    sam.click("Clear the hob")
    show.producer.send(show.publishing("Yoga", :move_after(show.segment("Band").id)))
    wait(3s)
    expect sam.texts(css(".my-job strong")) == ["Tune the drums", "Clear the hob"]
    expect statuses(sam) == ["06:30–06:35", "Done"] and sam.is_checked("Clear the hob")
    expect statuses(jo) == ["Squeezed out"]
  })
}

test "a dropped segment's jobs leave the list, but their ticks stay in sight" {
  play(() => {
    show = tuesday_show()
    show.sam.send(show.ticking("Tune the drums", true))
    show.producer.send(show.publishing("Band", :drop))
    tab = show.open(show.sam)
    expect tab.is_visible("0 of 1 done · 4 min of work left")
    expect tab.texts(css(".on-standby small")) == ["Band has been dropped for now."]
    expect tab.is_checked("Tune the drums")
  })
}

test "a tick shows at once, and goes back if it can't be saved" {
  play(() => {
    show = tuesday_show()
    tab = show.open(show.sam)
    tab.set_network(:offline)
    tab.click("Clear the hob")
    expect tab.is_checked("Clear the hob")
    wait(1m)
    expect not tab.is_checked("Clear the hob") and says(tab, "can't be reached")
  })
}

test "a stagehand with no jobs is told so" {
  play(() => {
    tab = tuesday_show().open(invited("Lee").0)
    expect tab.has_text(css(".empty"), "You have no jobs in this show.")
  })
}
