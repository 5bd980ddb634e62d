import test_tabs { css, open_blank_tab }
import server/scenarios { wait }
import ../account { sign_in_by_form }
import ../main { play }
import ../old_release
import ../sample { sample_show, set_clock }
import ./order_tab { drop, notices }

with scenarios, test_tabs

// A scene starts at 09:00 UTC on the day before the show.
const until_on_air = 22h + 10s

test "a stagehand's cues follow the cameras" {
  play(() => {
    show = sample_show()
    early = show.open(show.sam)
    expect early.count(css(".cue, .on-air")) == 0
    early.close()

    wait(until_on_air + 7m)
    tab = show.open(show.sam)
    expect tab.texts(css(".on-air span")) == ["Kitchen · Pancakes, until 07:08"]
    expect tab.texts(css(".cue")) == ["On camera: keep out", "Window opens in 5 min"]
    wait(1m)
    expect tab.texts(css(".on-air span")) == ["Stage · Yoga, until 07:12"]
    expect tab.texts(css(".cue")) == ["Clear for 10 more min", "On camera: keep out"]
  })
}

test "the show goes by the device's time zone" {
  play(() => {
    show = sample_show()
    wait(until_on_air + 5h + 26m)
    expect show.open(show.sam).count(css(".on-air")) == 0
    tab = open_blank_tab()
    tab.set_time_zone("America/New_York")
    tab.visit("/shows/{show.id}")
    sign_in_by_form(tab, "sam", "a-password")
    expect tab.texts(css(".cue")) == ["Its window has closed", "On camera: keep out"]
  })
}

test "a reshuffle during the show is checked against the clock" {
  play(() => {
    show = sample_show()
    wait(until_on_air + 14m)
    show.sam.send(show.ticking("Clear the hob", true))
    tab = show.open(show.producer)
    expect tab.attribute(css(".area-2 .now"), "style") == "left: 52%;"
    expect notices(tab)
      == ["Curry may not be ready", "It's on in 4 min, and 5 min of its jobs aren't ticked."]
    drop(tab, "Curry")
    expect notices(tab)
      == ["Band may not be ready", "It's on in 4 min, and 5 min of its jobs aren't ticked."]
    drop(tab, "Pancakes")
    expect tab.is_visible("This changes what has gone out")
  })
}

test "a show that the last release saved goes by the clock" {
  old_release.play_uncalled(() => {
    show = old_release.show("Daybreak")
    set_clock("07:12")
    tab = show.open(show.sam)
    expect tab.texts(css(".on-air span")) == ["Sofa · Chat, until 07:20"]
    expect tab.texts(css(".cue")) == ["Clear for 8 more min", "Clear for 8 more min"]
  })
}
