// A Publish that the page can't tell was saved.
import test_tabs { BrowserTab, becomes_true, css }
import server/scenarios { wait }
import ../account { sign_in_by_form }
import ../main { play }
import ../people { invited }
import ../sample { Sample, three_hander }
import ./order_tab { move_up, titles }

with scenarios, test_tabs

const chosen = "Headlines Chat Pancakes Curry Weather"

// Made twice, these two drags give another order.
fn open_and_drag(show: Sample) -> BrowserTab {
  tab = show.open(invited("Pat", :producer).0)
  move_up(tab, "Curry")
  for key in ["space", "up", "up", "space"] { tab.press_in("Move Chat", key) }
  expect titles(tab) == chosen
  tab
}

fn crews_order(show: Sample) -> Text {
  show.board().show.running_order().segments.map(it => it.title[..]).join(" ")
}

fn is_in_doubt(tab: BrowserTab) -> Bool { tab.screen().contains("may or may not have been saved") }

fn publish_in_outage(show: Sample, tab: BrowserTab, is_saved: Bool, ends_session: Bool = false) {
  tab.set_network(if is_saved { :lost_reply(999) } else { :lost_request(999) })
  tab.click("Publish")
  if ends_session {
    wait(1s)
    for it in [true, false] {
      show.producer.send(Server.people.set_disabled(show.id_of("Pat"), it))
    }

    tab.set_network(:ok)
    expect becomes_true(1m, () => tab.is_visible("Sign in"))
    sign_in_by_form(tab, "pat", "a-password")
  }

  expect becomes_true(2m, () => is_in_doubt(tab))
  tab.set_network(:ok)
  wait(10s)
}

fn publish_if_offered(tab: BrowserTab) {
  if tab.is_visible("Publish") { tab.click("Publish") }
  wait(2s)
}

test "a Publish that was saved leaves the order that was chosen, however often it's pressed" {
  set_time_limit(2m)
  play(() => {
    show = three_hander()
    tab = open_and_drag(show)
    publish_in_outage(show, tab, true, ends_session: each(false, true))
    for _ in 0..4 {
      expect titles(tab) == chosen and crews_order(show) == chosen
      publish_if_offered(tab)
    }
  })
}

test "one that never arrived leaves its trial, which can still be published" {
  set_time_limit(2m)
  play(() => {
    show = three_hander()
    tab = open_and_drag(show)
    publish_in_outage(show, tab, false, ends_session: each(false, true))
    expect titles(tab) == chosen and crews_order(show) == "Headlines Pancakes Chat Curry Weather"
    tab.click("Publish")
    expect crews_order(show) == chosen and not tab.is_visible("Publish")
  })
}
