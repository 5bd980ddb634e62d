// A Publish that the page can't tell was saved.
import test_tabs { BrowserTab, becomes_true, css }
import server/scenarios { wait }
import ../../share/running_order { Segment, SegmentDetails }
import ../account { sign_in_by_form }
import ../helpers/page { drop, move_up, set_length, titles }
import ../helpers/sample { Sample }
import ../helpers/sample_shows { full_crew_show }
import ../main { play }
import ../people { invited }

with scenarios, test_tabs

const chosen = "Headlines Chat Pancakes Curry Weather"

// Made twice, these two drags give another order.
fn open_and_drag(show: Sample) -> BrowserTab {
  tab = show.open(invited("Pat", :producer).0)
  move_up(tab, "Curry")
  for key in ["space", "up", "up", "space"] { tab.press_in("Move Chat", key) }
  expect titles(tab) == chosen
  tab
}

fn crews_order(show: Sample) -> Text {
  show.board().show.running_order().segments.map(it => it.title[..]).join(" ")
}

fn is_in_doubt(tab: BrowserTab) -> Bool { tab.screen().contains("may or may not have been saved") }

fn publish_in_outage(tab: BrowserTab, is_saved: Bool) {
  tab.set_network(if is_saved { :lost_reply(999) } else { :lost_request(999) })
  tab.click("Publish")
  wait(1s)
}

fn end_outage(show: Sample, tab: BrowserTab, ends_session: Bool = false) {
  if ends_session {
    for it in [true, false] {
      show.producer.send(Server.people.set_disabled(show.id_of("Pat"), it))
    }

    tab.set_network(:ok)
    expect becomes_true(1m, () => tab.is_visible("Sign in"))
    sign_in_by_form(tab, "pat", "a-password")
  }

  expect becomes_true(2m, () => is_in_doubt(tab))
  tab.set_network(:ok)
  wait(10s)
}

fn publish_if_offered(tab: BrowserTab) {
  if tab.is_visible("Publish") { tab.click("Publish") }
  wait(2s)
}

test "a Publish that was saved leaves the order that was chosen, however often it's pressed" {
  set_time_limit(2m)
  play(() => {
    show = full_crew_show()
    tab = open_and_drag(show)
    publish_in_outage(tab, true)
    end_outage(show, tab, ends_session: each(false, true))
    for _ in 0..4 {
      expect titles(tab) == chosen and crews_order(show) == chosen
      publish_if_offered(tab)
    }
  })
}

test "one that never arrived leaves its trial, which can still be published" {
  set_time_limit(2m)
  play(() => {
    show = full_crew_show()
    tab = open_and_drag(show)
    publish_in_outage(tab, false)
    end_outage(show, tab, ends_session: each(false, true))
    expect titles(tab) == chosen and crews_order(show) == "Headlines Pancakes Chat Curry Weather"
    tab.click("Publish")
    expect crews_order(show) == chosen and not tab.is_visible("Publish")
  })
}

test "after one that was saved, Undo takes back just the next change, and closes the preview" {
  set_time_limit(2m)
  play(() => {
    show = full_crew_show(has_standby: false)
    tab = open_and_drag(show)
    publish_in_outage(tab, true)
    end_outage(show, tab)
    drop(tab, "Weather")
    expect titles(tab) == "Headlines Chat Pancakes Curry" and tab.is_visible("Publish")
    tab.click("Undo")
    expect titles(tab) == chosen and crews_order(show) == chosen and not tab.is_visible("Publish")
  })
}

// ## Generated trials

// A position in the running order, after the first.
type Place = Int where 1 <= it <= 4
type Move = up(Place) | shorten(Place)
type Moves = List<Move> where 1 <= it.size <= 3

// What another producer does during the outage.
type Meanwhile = nothing | add_segment | reorder | put_it_all_back

const first_order: List<Text> = ["Headlines", "Pancakes", "Chat", "Curry", "Weather"]

fn interfere(show: Sample, meanwhile: Meanwhile) {
  match meanwhile {
    :nothing => {}
    :add_segment => show.add_segment("Quiz", 3, "Stage")
    :reorder =>
      show.producer.send(show.publishing("Pancakes", :move_after(show.segment("Weather").id)))
    :put_it_all_back => for title in first_order {
      show.producer.send(show.publishing(title, :move_before(show.segment("Puppies").id)))
      minutes = if title == "Chat" { 10 } else { 5 }
      show.producer.send(show.revising(title, SegmentDetails {
        ..show.segment(title).details(),
        minutes,
      }))
    }
  }
}

test "whatever the trial, and whatever others do meanwhile, a saved Publish isn't made again" (
  moves: Moves,
  meanwhile: Meanwhile,
) {
  set_time_limit(2m)
  play(() => {
    show = full_crew_show()
    tab = show.open(invited("Pat", :producer).0)
    for move in moves {
      listed = tab.texts(css(".segment strong"))
      match move {
        :up(at) => move_up(tab, listed[at])
        :shorten(at) => set_length(tab, listed[at], "2")
      }
    }

    tried = titles(tab)
    publish_in_outage(tab, true)
    expect crews_order(show) == tried
    interfere(show, meanwhile)
    saved = show.board().show
    end_outage(show, tab)
    for _ in 0..3 {
      expect titles(tab) == crews_order(show) and show.board().show == saved
      publish_if_offered(tab)
    }

    // The next trial makes its own change, and none of the last one's.
    drop(tab, "Weather")
    for _ in 0..2 { publish_if_offered(tab) }
    expect show.board().show.segments
      == saved.segments.map(it => Segment { ..it, is_standby: it.title is "Weather" | "Puppies" })
  })
}
