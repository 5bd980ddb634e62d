import test_tabs { css, open_tab }
import server/scenarios { TestClient, anonymous, checkpoint, wait }
import ./account { join_by_form, mailed_code, signed_in }
import ./helpers/page { notices }
import ./helpers/race { race }
import ./helpers/sample { Sample }
import ./helpers/sample_shows { tuesday_show }
import ./jobs
import ./main { play }
import ./people
import ./reset

// Returns someone whom the producer has invited, and their account's id.
pub fn invited(name: Str, role: Role = :stagehand) -> (TestClient, Text) {
  (producer, since) = (signed_in("producer"), checkpoint())
  producer.send(Server.people.invite(name, "{name.lower_ascii()}@example.com", role))
  anonymous().send(Server.reset.set_password(mailed_code(name, since), "a-password"))
  (signed_in(name), id_of(producer, name))
}

pub fn id_of(staff: TestClient, name: Str) -> Text {
  everyone = staff.send(Server.people.list())
  copy (everyone.first_where(it => it.email == "{name.lower_ascii()}@example.com")
    else panic("not listed")).id
}

test "a producer invites a floor manager, demotes them, and disables them"
    with scenarios, test_tabs {
  play(() => {
    (office, since) = (signed_in("producer").open_tab("/account"), checkpoint())
    office.click("People")
    office.click("Invite someone")
    office.type("Their name", "ann")
    office.type("Their email", "ann@example.com")
    office.type("Their role", "Floor manager")
    office.click("Invite")
    anonymous().send(Server.reset.set_password(mailed_code("ann", since), "a-password"))

    ann = signed_in("ann")
    expect ann.send(Server.people.list()).size == 2
    office.click("Change ann@example.com")
    office.click("Stagehand")
    expect ann.send(Server.people.list()) fails e and e.kind is :forbidden
    office.click("Change ann@example.com")
    office.click("Disable account")
    expect ann.send(Server.people.list()) fails e and e.kind is :signed_out
  })
}

test "a floor manager can't appoint or change their equals, or a producer" with scenarios {
  play(() => {
    ((ann, _), _) = (invited("ann", :floor_manager), invited("bo", :floor_manager))
    inviting = Server.people.invite("cy", "cy@example.com", :floor_manager)
    expect ann.send(inviting) fails e and e.kind is :forbidden
    (_, sam_id) = invited("Sam")
    for role in [Role.floor_manager, :producer] {
      expect ann.send(Server.people.set_role(sam_id, role)) fails e and e.kind is :forbidden
    }

    for person in ann.send(Server.people.list()).filter(it => it.id != sam_id) {
      expect ann.send(Server.people.set_role(person.id, :stagehand)) fails e
        and e.kind is :forbidden
      expect ann.send(Server.people.set_disabled(person.id, true)) fails e and e.kind is :forbidden
    }
  })
}

test "a producer can disable another, even the first, but not themselves" with scenarios {
  play(() => {
    ((ann, ann_id), first) = (invited("ann", :producer), signed_in("producer"))
    ann.send(Server.people.set_disabled(id_of(ann, "producer"), true))
    expect first.send(Server.people.list()) fails e and e.kind is :signed_out
    expect ann.send(Server.people.set_disabled(ann_id, true)) fails e and e.kind is :forbidden
  })
}

test "a newcomer waits until the floor manager lets them in" with scenarios, test_tabs {
  play(() => {
    (tab, (manager, _)) = (open_tab("/"), invited("Fran", :floor_manager))
    join_by_form(tab, "lee")
    expect tab.has_text(css("main"), "Ask the producer or the floor manager to add you")
    manager.open_tab("/people").click("Let lee@example.com in")
    wait(15s)
    expect tab.has_text(css("main"), "No shows are coming up.")

    tab.click("Your account")
    tab.type("Your name", "Lee Chan")
    tab.click("Change name")
    expect manager.send(Server.people.stagehands()).map(it => it.name) == ["Lee Chan"]
  })
}

// Invites Ann, who doesn't accept yet, and gives her a job. Returns her id and her link's code.
fn give_invitee_a_job(show: Sample) -> (Text, Text) {
  since = checkpoint()
  show.manager.send(Server.people.invite("Ann", "ann@example.com", :stagehand))
  id = id_of(show.manager, "ann")
  show.add_job("Papers", "Fold them", 2, id)
  (id, mailed_code("ann", since))
}

test "withdrawing an invitation ends its link, and its jobs wait for someone else"
    with scenarios, test_tabs {
  play(() => {
    show = tuesday_show()
    (ann_id, code) = give_invitee_a_job(show)
    (jobs, tab) = (show.board().jobs, show.manager.open_tab("/people"))
    tab.click("Change ann@example.com")
    tab.click("Withdraw invitation")
    expect not tab.is_visible("ann@example.com")
    expect anonymous().send(Server.reset.set_password(code, "a-password")) fails e
      and e.kind is :invalid
    expect show.board().jobs == jobs
    expect show.manager.send(Server.people.stagehands()).map(it => it.name) == ["Jo", "Sam"]

    job = show.job("Fold them")
    expect show.manager.send(Server.jobs.add(show.id, job.segment_id, job.details)) fails e
      and e.message == "Choose one of the crew's stagehands."
    tab.visit("/shows/{show.id}?tab=order")
    expect notices(tab)
      == ["Fold them", "A former invitee is no longer a stagehand, so it needs someone else."]

    tab.visit("/shows/{show.id}?tab=setups")
    tab.click("Change Fold them")
    tab.click("Edit or reassign")
    tab.type(css("dialog select"), "Jo")
    tab.click("Save")
    show.jo.send(show.ticking("Fold them", true))
    expect show.board().stagehands.all(it => it.id != ann_id)
  })
}

test "whoever gets a withdrawn address next doesn't get its jobs" with scenarios {
  play(() => {
    show = tuesday_show()
    show.manager.send(Server.people.withdraw(give_invitee_a_job(show).0))
    (ann, _) = invited("Ann")
    expect ann.send(show.ticking("Fold them", true)) fails e and e.kind is :forbidden
  })
}

test "an invitee who accepts, even after a second invitation, has their jobs and can't be withdrawn"
    with scenarios {
  play(() => {
    show = tuesday_show()
    (first_id, _) = give_invitee_a_job(show)
    (ann, ann_id) = invited("Ann")
    ann.send(show.ticking("Fold them", true))
    expect ann_id == first_id
    expect show.producer.send(Server.people.withdraw(ann_id)) fails e and e.code == "in_use"
    expect show.board().stagehands.map(it => it.name) == ["Ann", "Jo", "Sam"]
  })
}

test "a floor manager can't withdraw or take over the invitation of an equal or a producer"
    with scenarios {
  play(() => {
    (producer, (manager, _)) = (signed_in("producer"), invited("Fran", :floor_manager))
    role = each(Role.floor_manager, :producer)
    producer.send(Server.people.invite("Pat", "pat@example.com", role))
    everyone = producer.send(Server.people.list())
    for call in [
      Server.people.withdraw(id_of(producer, "pat")),
      Server.people.invite("Mine", "pat@example.com", :stagehand),
    ] {
      expect manager.send(call) fails e and e.kind is :forbidden
    }

    expect producer.send(Server.people.list()) == everyone
  })
}

test "of a withdrawal and an acceptance that race, exactly one happens" with scenarios {
  play(() => {
    show = tuesday_show()
    (ann_id, code) = give_invitee_a_job(show)
    racing = [
      (copy show.manager, Server.people.withdraw(ann_id)),
      (anonymous(), Server.reset.set_password(code, "a-password")),
    ]
    won = race(racing)
    expect won[0] != won[1]
    expect show.board().stagehands[0].name == if won[0] { "A former invitee" } else { "Ann" }
    expect show.manager.send(Server.people.stagehands()).any(it => it.id == ann_id) == won[1]
  })
}
