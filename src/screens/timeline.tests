import test_tabs { BrowserTab, css }
import server/scenarios { wait }
import ../helpers/clock { set_clock }
import ../helpers/page { drop }
import ../helpers/sample { Sample }
import ../helpers/sample_shows { empty_show, timed, tuesday_show }
import ../main { play }

with scenarios, test_tabs

fn place_of(tab: BrowserTab, tip: Str) -> Text? {
  tab.attribute(css("[data-tip='{tip}']"), "style")
}

// The show's 30 minutes take 3% each, after 10% for the time before it.
test "each bar is in its area's lane at its time, and follows a preview" {
  play(() => {
    show = tuesday_show()
    tab = show.open(show.producer)
    expect tab.texts(css(".marks span"))
      == ["06:30", "07:00", "07:05", "07:10", "07:15", "07:20", "07:25"]
    expect tab.texts(css(".lane.area-2 .on-camera")) == ["Pancakes", "Curry"]
    expect place_of(tab, "Curry · 07:18–07:25") == "left: 64%; width: 21%;"
    expect place_of(tab, "Curry: 9 min of jobs in 10") == "left: 34%; width: 30%;"
    expect place_of(tab, "Lay out spices · Jo · 07:12–07:17") == "left: 46%; width: 15%;"
    expect tab.count(css(".shortfall")) == 0

    // Without the papers there are 24 minutes, at 3.75% each.
    drop(tab, "Papers")
    expect place_of(tab, "Curry: 9 min of jobs in 4") == "left: 40%; width: 15%;"
    expect tab.texts(css(".lane.area-2 .is-short")) == ["−5 min"]
  })
}

// It's on 1 March, from 07:00 to 09:00.
fn two_hour_show() -> Sample {
  set_clock("05:50")
  show = empty_show(timed("Marathon", "2027-03-01", "06:00", "07:00"))
  show.add_segment("Good morning", 3, "Sofa")
  show.add_segment("Weather", 2, "Stage")
  show.add_segment("What's WOW in Wolverhampton: women who mow", 1, "Sofa")
  show.add_segment("Pancakes", 54, "Kitchen")
  show.add_segment("Papers", 35, "Sofa")
  show.add_segment("Band", 25, "Stage")
  show
}

// A laptop or a phone on the running order, or a laptop on the first screen.
fn open_timeline(show: Sample) -> BrowserTab {
  (address, width) = each(("/shows/{show.id}", 1280), ("/shows/{show.id}", 390), ("/", 1280))
  tab = show.producer.open_tab("/studio")
  tab.resize(width, 800)
  tab.visit(address)
  wait(1s)
  tab
}

test "every title fits its bar, even if its segment lasted no time" {
  set_time_limit(2m)
  play(() => {
    show = two_hour_show()
    if each(false, true) { show.press_at(["07:00", "07:00", "07:00", "07:00"]) }
    tab = open_timeline(show)
    bars = tab.bounding_boxes(css(".lane .on-camera"))
    titles = tab.bounding_boxes(css(".lane .on-camera span"))
    expect bars.size == 6 and titles.size == 6
    for i, bar in bars {
      expect titles[i].width <= bar.width + 0.5 and titles[i].height <= bar.height
    }

    expect not tab.overflows_horizontally(css(".lane .on-camera span"))
    expect not tab.overflows_horizontally(css("html"))
  })
}

test "on air, it opens at the present minute" {
  set_time_limit(2m)
  play(() => {
    show = two_hour_show()
    if each(false, true) { show.press_at(["07:00", "07:03", "07:05", "07:06", "08:00"]) }
    set_clock("08:40")
    tab = open_timeline(show)
    (frame, line) = (tab.bounding_box(css(".scroller")), tab.bounding_box(css(".area-1 .now")))
    name = tab.bounding_box(css(".lane-name.area-1"))
    expect name.x == frame.x and name.x + name.width < line.x < frame.x + frame.width
  })
}
