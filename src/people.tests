import test_tabs { css, open_tab }
import server/scenarios { TestClient, anonymous, checkpoint, wait }
import ./account { join_by_form, mailed_code, signed_in }
import ./main { play }
import ./people
import ./reset

// Returns someone whom the producer has invited, and their account's id.
pub fn invited(name: Str, role: Role = :stagehand) -> (TestClient, Text) {
  (producer, since) = (signed_in("producer"), checkpoint())
  producer.send(Server.people.invite(name, "{name.lower_ascii()}@example.com", role))
  anonymous().send(Server.reset.set_password(mailed_code(name, since), "a-password"))
  (signed_in(name), id_of(producer, name))
}

fn id_of(staff: TestClient, name: Str) -> Text {
  everyone = staff.send(Server.people.list())
  copy (everyone.first_where(it => it.email == "{name.lower_ascii()}@example.com")
    else panic("not listed")).id
}

test "a producer invites a floor manager, demotes them, and disables them"
    with scenarios, test_tabs {
  play(() => {
    (office, since) = (signed_in("producer").open_tab("/account"), checkpoint())
    office.click("People")
    office.click("Invite someone")
    office.type("Their name", "ann")
    office.type("Their email", "ann@example.com")
    office.type("Their role", "Floor manager")
    office.click("Invite")
    anonymous().send(Server.reset.set_password(mailed_code("ann", since), "a-password"))

    ann = signed_in("ann")
    expect ann.send(Server.people.list()).size == 2
    office.click("Change ann@example.com")
    office.click("Stagehand")
    expect ann.send(Server.people.list()) fails e and e.kind is :forbidden
    office.click("Change ann@example.com")
    office.click("Disable account")
    expect ann.send(Server.people.list()) fails e and e.kind is :signed_out
  })
}

test "a floor manager can't appoint or change their equals, or a producer" with scenarios {
  play(() => {
    ((ann, _), _) = (invited("ann", :floor_manager), invited("bo", :floor_manager))
    inviting = Server.people.invite("cy", "cy@example.com", :floor_manager)
    expect ann.send(inviting) fails e and e.kind is :forbidden
    for person in ann.send(Server.people.list()) {
      expect ann.send(Server.people.set_disabled(person.id, true)) fails e and e.kind is :forbidden
    }
  })
}

test "a producer can disable another, even the first, but not themselves" with scenarios {
  play(() => {
    ((ann, ann_id), first) = (invited("ann", :producer), signed_in("producer"))
    ann.send(Server.people.set_disabled(id_of(ann, "producer"), true))
    expect first.send(Server.people.list()) fails e and e.kind is :signed_out
    expect ann.send(Server.people.set_disabled(ann_id, true)) fails e and e.kind is :forbidden
  })
}

test "a newcomer waits until the floor manager lets them in" with scenarios, test_tabs {
  play(() => {
    (tab, (manager, _)) = (open_tab("/"), invited("Fran", :floor_manager))
    join_by_form(tab, "lee")
    expect tab.has_text(css("main"), "Ask the producer or the floor manager to add you")
    manager.open_tab("/people").click("Let lee@example.com in")
    wait(15s)
    expect tab.has_text(css("main"), "No shows are coming up.")

    tab.click("Your account")
    tab.type("Your name", "Lee Chan")
    tab.click("Change name")
    expect manager.send(Server.people.stagehands()).map(it => it.name) == ["Lee Chan"]
  })
}
