// What becomes of an invitation when its sender is disabled or demoted.
import test_tabs { css }
import server/scenarios { TestClient, anonymous, checkpoint, kill, set_peer, start, wait }
import ./account { mailed_code, signed_in }
import ./helpers/page { notices }
import ./helpers/race { race }
import ./helpers/sample_shows { full_crew_show }
import ./main { play }
import ./old_release
import ./people { id_of, invited }
import ./reset
import ../share/roles { Role }

with scenarios, test_tabs

// Returns the code in the link.
fn invite(sender: TestClient, name: Str, role: Role = :stagehand) -> Text {
  since = checkpoint()
  sender.send(Server.people.invite(name, "{name.lower_ascii()}@example.com", role))
  mailed_code(name, since)
}

fn can_join(code: Str) -> Bool {
  anonymous().send(Server.reset.set_password(code, "a-password")) catch e {
    expect e.kind is :invalid and e.message == "This link has been used or has expired."
    return false
  }

  true
}

fn disabled_names(staff: TestClient) -> List<Text> {
  staff.send(Server.people.list()).filter(it => it.is_disabled).map(it => it.name).sorted()
}

test "disabling someone disables those whom they invited and who haven't accepted" {
  play(() => {
    (show, (pat, pat_id)) = (full_crew_show(), invited("Pat", :producer))
    (lee, ash, kim) = (invite(pat, "Lee", :producer), invite(pat, "Ash"), invite(pat, "Kim"))
    expect can_join(kim)
    show.add_job("Headlines", "Lamp", 2, show.id_of("Ash"))
    max = invite(show.producer, "Max")
    kill()
    start([])

    for is_disabled in [true, false] {
      show.producer.send(Server.people.set_disabled(pat_id, is_disabled))
      expect not can_join(lee) and not can_join(ash)
      tab = show.producer.open_tab("/people")
      for name in ["lee", "ash", "kim", "max"] {
        expect tab.has_text(css("tr", showing: "{name}@example.com"), "Disabled")
          == (name is "lee" | "ash")
      }

      tab.visit("/shows/{show.id}")
      expect notices(tab) == ["Lamp", "Ash is no longer a stagehand, so it needs someone else."]
    }

    expect signed_in("Kim").send(Server.account.me()).role is :stagehand and can_join(max)
    show.producer.send(Server.people.set_disabled(show.id_of("Ash"), false))
    expect not can_join(ash) and can_join(invite(show.producer, "Ash"))
    signed_in("Ash").send(show.ticking("Lamp", true))
  })
}

test "so does a lower role, but an invitation that was sent again is its latest sender's" {
  play(() => {
    (producer, (pat, pat_id)) = (signed_in("producer"), invited("Pat", :producer))
    (lee, _) = (invite(pat, "Lee", :producer), invite(pat, "Ash"))
    ash = invite(producer, "Ash")
    producer.send(Server.people.set_role(pat_id, :floor_manager))
    expect disabled_names(producer) == ["Lee"] and not can_join(lee) and can_join(ash)
  })
}

test "a higher role, or the same one, ends no invitation" {
  play(() => {
    (fran, fran_id) = invited("Fran", :floor_manager)
    ash = invite(fran, "Ash")
    signed_in("producer").send(Server.people.set_role(fran_id, each(Role.producer, :floor_manager)))
    expect can_join(ash)
  })
}

test "enabling an invitee revives nothing, even if their mail hadn't gone out yet" {
  play(() => {
    (producer, (pat, pat_id)) = (signed_in("producer"), invited("Pat", :producer))
    set_peer("smtp", :down)
    pat.send(Server.people.invite("Lee", "lee@example.com", :producer))
    producer.send(Server.people.set_disabled(pat_id, true))
    producer.send(Server.people.set_disabled(id_of(producer, "Lee"), false))
    since = checkpoint()
    set_peer("smtp", :ok)
    wait(10m)
    expect not can_join(mailed_code("Lee", since))
    expect can_join(invite(producer, "Lee", :producer))
  })
}

test "a floor manager can disable a former producer, whomever they once invited" {
  play(() => {
    ((fran, _), (pat, pat_id)) = (invited("Fran", :floor_manager), invited("Pat", :producer))
    (producer, _) = (signed_in("producer"), invite(pat, "Lee", :producer))
    producer.send(Server.people.set_role(pat_id, :stagehand))
    if each(false, true) {
      producer.send(Server.people.set_disabled(id_of(producer, "Lee"), false))
    }

    fran.send(Server.people.set_disabled(pat_id, true))
    expect disabled_names(fran) == ["Lee", "Pat"]
  })
}

test "an invitation that's sent or accepted as its sender is removed isn't left open" {
  play(() => {
    (producer, (pat, pat_id)) = (signed_in("producer"), invited("Pat", :producer))
    lee = invite(pat, "Lee")
    removing =
      each(Server.people.set_disabled(pat_id, true), Server.people.set_role(pat_id, :stagehand))
    won = race([
      (copy producer, removing),
      (anonymous(), Server.reset.set_password(lee, "a-password")),
      (copy pat, Server.people.invite("Ash", "ash@example.com", :stagehand)),
    ])
    guests = producer.send(Server.people.list()).filter(it => it.name is "Lee" | "Ash")
    expect won[0] and guests.size == if won[2] { 2 } else { 1 }
    for it in guests {
      has_joined = it.name == "Lee" and won[1]
      expect it.is_invited != has_joined and it.is_disabled != has_joined
    }
  })
}

test "an invitation that an earlier release saved is nobody's, until it's sent again" {
  old_release.play_invited(() => {
    wait(24h)  // The key of Pat's first invitation, which would be drawn again, lasts that long.
    (producer, is_sent_again) = (signed_in("producer"), each(false, true))
    code: Text = if is_sent_again { invite(signed_in("Pat"), "Lee") } else { old_release.lees_code }
    producer.send(Server.people.set_disabled(id_of(producer, "Pat"), true))
    expect can_join(code) != is_sent_again
  })
}

// ## Generated histories

type Sender = pat | fran
type Guest = lee | ash

type Event =
  | invite(Sender, Guest)
  | set_role(Sender, Role)
  | disable(Sender)
  | enable(Sender)
  | enable_guest(Guest)
  | withdraw(Guest)
  | accept(Guest)
  | restart

type Events = List<Event> where it.size <= 6

data Account { role: Role, is_disabled: Bool = false }

// `sender` is none once they've joined.
data Invitee { sender: Sender?, code: Text, can_join: Bool = true, is_disabled: Bool = false }

test "a link works just until its latest sender is disabled or demoted" (
  earlier: Events,
  leaver: Sender,
  later: Events,
) {
  set_time_limit(2m)
  play(() => {
    producer = signed_in("producer")
    var senders = [Account { role: :producer }, Account { role: :floor_manager }]
    ids = Sender.all.map(it => invited(it.name, senders[Int(it)].role).1)
    var guests = Map<Guest, Invitee>()
    opening: List<Event> = [:invite(:pat, :lee), :invite(:fran, :ash)]
    events = opening + earlier + [Event.disable(leaver)] + later
    for event in events + Guest.all.map(it => Event.accept(it)) {
      var removed: Sender? = none
      match event {
        :invite(sender, guest) => {
          Account { role, is_disabled } = senders[Int(sender)]
          if is_disabled or role is :newcomer | :stagehand { continue }
          if guests.get(guest) is some(it) and (it.sender is none or it.is_disabled) { continue }
          guests[guest] = Invitee { sender, code: invite(signed_in(sender.name), guest.name) }
        }
        :set_role(sender, role) => {
          producer.send(Server.people.set_role(ids[Int(sender)], role))
          if Int(role) < Int(senders[Int(sender)].role) { removed = sender }
          senders[Int(sender)].role = role
        }
        :disable(sender) | :enable(sender) => {
          producer.send(Server.people.set_disabled(ids[Int(sender)], event is :disable(_)))
          if event is :disable(_) { removed = sender }
          senders[Int(sender)].is_disabled = event is :disable(_)
        }
        :enable_guest(guest) => if edit guests.get(guest) is some(it) {
          producer.send(Server.people.set_disabled(id_of(producer, guest.name), false))
          it.is_disabled = false
        }
        :withdraw(guest) => if guests.get(guest)?.sender is not none {
          producer.send(Server.people.withdraw(id_of(producer, guest.name)))
          _ = guests.swap_remove(guest)
        }
        :accept(guest) => if edit guests.get(guest) is some(it) {
          expect can_join(it.code) == it.can_join
          if it.can_join { (it.sender, it.can_join) = (none, false) }
        }
        :restart => {
          kill()
          start([])
        }
      }

      for guest in Guest.all {
        if edit guests.get(guest) is some(it) and removed is not none and it.sender == removed {
          (it.can_join, it.is_disabled) = (false, true)
        }
      }

      disabled = disabled_names(producer)
      for guest, it in guests { expect disabled.has(guest.name) == it.is_disabled }
    }
  })
}
