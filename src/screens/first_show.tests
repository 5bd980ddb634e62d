// The example in README.md, step by step.
import test_tabs { css, open_tab }
import server/scenarios { checkpoint, wait }
import ../account { mailed_code, sign_in_by_form }
import ../helpers/page { move_up, notices }
import ../main { play }

with scenarios, test_tabs

test "a newcomer gets from an empty server to a preview that names a squeezed setup" {
  set_time_limit(2m)
  play(() => {
    (tab, since) = (open_tab("/"), checkpoint())
    sign_in_by_form(tab, "producer", "a-password")
    tab.click("Studio")
    for area in ["Kitchen", "Sofa"] {
      tab.type("New area", area)
      tab.click("Add area")
    }

    tab.click("People")
    for (name, role) in [("Fran", "Floor manager"), ("Sam", "Stagehand")] {
      tab.click("Invite someone")
      tab.type("Their name", name)
      tab.type("Their email", "{name.lower_ascii()}@example.com")
      tab.type("Their role", role)
      tab.click("Invite")
    }

    tab.click("Shows")
    tab.click("New show")
    tab.click("Create show")
    expect tab.is_visible("Tuesday, March 2, 2027 · Crew call 06:00 · On air 07:00–07:00")
    for (title, minutes, area) in [
      ("Pancakes", "5", "Kitchen"), ("Chat", "10", "Sofa"), ("Curry", "5", "Kitchen"),
    ] {
      tab.type("New segment", title)
      tab.type("Minutes", minutes)
      tab.type("Area", area)
      tab.click("Add segment")
    }

    fran = open_tab("/reset#{mailed_code("Fran", since)}", browser: "private window")
    fran.type("Password", "a-password")
    fran.click("Set password")
    fran.click("Sign in with it")
    sign_in_by_form(fran, "fran", "a-password")
    fran.click("Morning show")
    fran.click("Add a job for Curry")
    fran.type("Job", "Clear the hob")
    fran.type("Minutes", "6")
    fran.type("Stagehand", "Sam")
    fran.click("Add job")
    expect fran.texts(css(".total")) == ["Needs 6 min, has 10"]

    wait(3s)
    move_up(tab, "Curry")
    expect tab.is_visible("1 setup gets squeezed out")
    expect notices(tab)
      == ["Curry", "Needs 6 min, and would have 0 instead of 10.", "Clear the hob · Sam, 6 min"]
  })
}
