// What becomes of an invitation when its sender is disabled or demoted.
import test_tabs { css }
import server/scenarios { TestClient, anonymous, checkpoint, kill, start }
import ./account { mailed_code, signed_in }
import ./main { play }
import ./people { id_of, invited }
import ./reset
import ./sample { three_hander }
import ./screens/order_tab { notices }
import ../share/roles { Role }

with scenarios, test_tabs

// Returns the code in the link.
fn invite(sender: TestClient, name: Str, role: Role = :stagehand) -> Text {
  since = checkpoint()
  sender.send(Server.people.invite(name, "{name.lower_ascii()}@example.com", role))
  mailed_code(name, since)
}

fn can_join(code: Str) -> Bool {
  anonymous().send(Server.reset.set_password(code, "a-password")) catch e {
    expect e.kind is :invalid and e.message == "This link has been used or has expired."
    return false
  }

  true
}

fn disabled_names(staff: TestClient) -> List<Text> {
  staff.send(Server.people.list()).filter(it => it.is_disabled).map(it => it.name).sorted()
}

test "disabling someone disables those whom they invited and who haven't accepted" {
  play(() => {
    (show, (pat, pat_id)) = (three_hander(), invited("Pat", :producer))
    (lee, ash, kim) = (invite(pat, "Lee", :producer), invite(pat, "Ash"), invite(pat, "Kim"))
    expect can_join(kim)
    show.add_job("Headlines", "Lamp", 2, show.id_of("Ash"))
    max = invite(show.producer, "Max")
    kill()
    start([])

    for is_disabled in [true, false] {
      show.producer.send(Server.people.set_disabled(pat_id, is_disabled))
      expect not can_join(lee) and not can_join(ash)
      tab = show.producer.open_tab("/people")
      for name in ["lee", "ash", "kim", "max"] {
        expect tab.has_text(css("tr", showing: "{name}@example.com"), "Disabled")
          == (name is "lee" | "ash")
      }

      tab.visit("/shows/{show.id}")
      expect notices(tab) == ["Lamp", "Ash is no longer a stagehand, so it needs someone else."]
    }

    expect signed_in("Kim").send(Server.account.me()).role is :stagehand and can_join(max)
    show.producer.send(Server.people.set_disabled(show.id_of("Ash"), false))
    expect not can_join(ash) and can_join(invite(show.producer, "Ash"))
    signed_in("Ash").send(show.ticking("Lamp", true))
  })
}

test "so does a lower role, but an invitation that was sent again is its latest sender's" {
  play(() => {
    (producer, (pat, pat_id)) = (signed_in("producer"), invited("Pat", :producer))
    (lee, _) = (invite(pat, "Lee", :producer), invite(pat, "Ash"))
    ash = invite(producer, "Ash")
    producer.send(Server.people.set_role(pat_id, :floor_manager))
    expect disabled_names(producer) == ["Lee"] and not can_join(lee) and can_join(ash)
  })
}

test "a higher role, or the same one, ends no invitation" {
  play(() => {
    (fran, fran_id) = invited("Fran", :floor_manager)
    ash = invite(fran, "Ash")
    signed_in("producer").send(Server.people.set_role(fran_id, each(Role.producer, :floor_manager)))
    expect can_join(ash)
  })
}
