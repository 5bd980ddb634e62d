import test_tabs { css }
import server/scenarios
import ../main { play }
import ../sample { sample_show }

with scenarios, test_tabs

test "each segment has its start, its area and how its setup fits" {
  play(() => {
    show = sample_show()
    tab = show.open(show.producer)
    expect tab.texts(css(".segment time")) == ["07:00", "07:08", "07:12", "07:18", "07:25"]
    expect tab.texts(css(".segment .area-tag")) == ["Kitchen", "Stage", "Sofa", "Kitchen", "Stage"]
    expect tab.texts(css(".segment .reset small")) == ["Setup 9 of 10 min", "Setup 5 of 13 min"]
    expect tab.texts(css(".segment .fit")) == ["1 min spare", "8 min spare"]
  })
}

test "the producer adds a segment once, even if the reply is lost" {
  play(() => {
    show = sample_show()
    tab = show.open(show.producer)
    tab.type("New segment", "Quiz")
    tab.type("Minutes", "0")
    tab.click("Add segment")
    expect tab.is_visible("Enter whole minutes, from 1 to 240.")

    area = each("Sofa", "Off set")
    tab.type("Minutes", "3")
    tab.type("Area", area)
    tab.set_network(:lost_reply(1))
    tab.click("Add segment")
    scenarios.wait(45s)
    expect show.titles()[4..] == ["Band", "Quiz"] and tab.value("New segment") == ""
    expect tab.texts(css(".segment .area-tag")).last() == area
    expect tab.has_text(css("hgroup"), "On air 07:00–07:33")
  })
}
