import test_tabs { BrowserTab, css }
import server/scenarios
import ../main { play }
import ../sample { sample_show }

with scenarios, test_tabs

fn place_of(tab: BrowserTab, tip: Str) -> Text? {
  tab.attribute(css("[data-tip='{tip}']"), "style")
}

// The show's 30 minutes take 3% each, after 10% for the time before it.
test "each bar is in its area's lane at its time, and follows a preview" {
  play(() => {
    show = sample_show()
    tab = show.open(show.producer)
    expect tab.texts(css(".marks span"))
      == ["06:30", "07:00", "07:05", "07:10", "07:15", "07:20", "07:25"]
    expect tab.texts(css(".lane.area-2 .on-camera")) == ["Pancakes", "Curry"]
    expect place_of(tab, "Curry · 07:18–07:25") == "left: 64%; width: 21%;"
    expect place_of(tab, "Curry: 9 min of jobs in 10") == "left: 34%; width: 30%;"
    expect place_of(tab, "Lay out spices · Jo · 07:12–07:17") == "left: 46%; width: 15%;"
    expect tab.count(css(".shortfall")) == 0

    // Without the papers there are 24 minutes, at 3.75% each.
    tab.click("Change Papers")
    tab.click("Drop to standby")
    expect place_of(tab, "Curry: 9 min of jobs in 4") == "left: 40%; width: 15%;"
    expect tab.texts(css(".lane.area-2 .is-short")) == ["−5 min"]
  })
}
