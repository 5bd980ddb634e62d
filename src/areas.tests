import test_tabs { css }
import server/scenarios
import ./account { joined, signed_in }
import ./helpers/sample_shows { tuesday_show }
import ./main { play }
import ./people { invited }

test "the producer adds areas, but not the same one twice" with scenarios, test_tabs {
  play(() => {
    tab = signed_in("producer").open_tab("/studio")
    expect tab.is_visible("The studio has no areas yet.")
    for name in ["Sofa", "Kitchen", " kitchen"] {
      tab.type("New area", name)
      tab.click("Add area")
    }

    expect tab.texts(css("li .badge")) == ["Sofa", "Kitchen"]
    expect tab.texts(css("li .area-2")) == ["Kitchen"]
    expect tab.is_visible("There's already an area called Kitchen.")
  })
}

test "a stagehand only sees the areas, and a newcomer doesn't" with scenarios, test_tabs {
  play(() => {
    (sam, _) = invited("Sam")
    expect not sam.open_tab("/studio").is_visible("Add area")
    expect sam.send(Server.areas.add("Roof")) fails e and e.kind is :forbidden
    expect joined("new").send(Server.areas.list()) fails e and e.kind is :forbidden
  })
}

test "an area can be renamed, and removed only if no show uses it" with scenarios, test_tabs {
  play(() => {
    show = tuesday_show()
    _ = show.manager.send(Server.areas.add("Roof"))
    tab = show.manager.open_tab("/studio")
    tab.click("Rename Sofa")
    tab.type("Name", "Stage")
    tab.click("Save")
    expect tab.has_text(css("li form"), "There's already an area called Stage.")
    tab.type("Name", "Couch")
    tab.click("Save")
    tab.click("Remove Roof")
    tab.click("Remove Kitchen")
    expect tab.has_text(css("body"), "Kitchen is used in 1 show, so it can't be removed.")
    expect tab.texts(css("li .badge")) == ["Couch", "Kitchen", "Stage"]
  })
}

test "an area can take another spelling of its name, and then isn't removed unseen" with scenarios {
  play(() => {
    producer = signed_in("producer")
    id = producer.send(Server.areas.add("roof"))
    stale = Server.areas.remove(Seen.of(producer.send(Server.areas.list())[0]))
    expect producer.send(Server.areas.rename(id, Edit.of("roof", "Roof"))) == "Roof"
    expect producer.send(stale) fails e and e.code == "changed_elsewhere"
  })
}

test "an extra space doesn't make a second area, and none can be called Off set" with scenarios {
  play(() => {
    producer = signed_in("producer")
    _ = producer.send(Server.areas.add("News desk"))
    expect producer.send(Server.areas.add(each("News  desk", "Off set"))) fails e
      and e.message.starts_with("There's already an area called")
  })
}

test "no space or unseen character gets a twin past adding or renaming" with scenarios {
  play(() => {
    producer = signed_in("producer")
    _ = producer.send(Server.areas.add("News desk"))
    id = producer.send(Server.areas.add("New desks"))
    spaces = [" ", "\t", "\n", "\u{a0}", "\u{2003}", "\u{3000}"]
    unseen = ["\u{ad}", "\u{200b}", "\u{200e}", "\u{2060}", "\u{feff}"]
    var twins = spaces.map(it => Text("News{it}desk")) + unseen.map(it => Text("Ne{it}ws desk"))
    for it in spaces[..] + unseen {
      twins.extend(["{it}NEWS desk", "News {it}desk", "News {it} desk", "news desk{it}"])
    }

    refusal = "There's already an area called News desk."
    for twin in twins.map(it => AreaName(it)) {
      expect producer.send(Server.areas.add(twin)) fails e and e.message == refusal
      expect producer.send(Server.areas.rename(id, Edit.of("New desks", twin))) fails e
        and e.message == refusal
    }
  })
}
