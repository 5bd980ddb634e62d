// Scenes that start on a store which the release at 1d03d4a saved. It let shows overlap, and its
// ticks have no day. It has the usual crew, and three shows with a segment each, in the kitchen:
//
//     Early    1 March, crew call 06:00, on air 07:00   Pancakes, 60 min   Jo's "Batter"
//     Late     1 March, crew call 07:30, on air 08:00   Curry, 10 min      Sam's "Big pans"
//     Midweek  3 March, crew call 06:00, on air 07:00   Waffles, 10 min    Sam's "Irons", ticked
import server/scenarios { wait }
import ./account { signed_in }
import ./helpers/sample { Sample }
import ./main { play_on }
import ./shows

const state_0: [u8] = embed "old_release/state.0"
const state_1: [u8] = embed "old_release/state.1"
const state_end: [u8] = embed "old_release/state.end"

pub fn play(scene: fn()) {
  play_later(
    [("data/state.0", state_0), ("data/state.1", state_1), ("data/state.end", state_end)],
    scene,
  )
}

const uncalled_0: [u8] = embed "old_release/uncalled/state.0"
const uncalled_1: [u8] = embed "old_release/uncalled/state.1"

// The release at 8eee3cc, which couldn't call a show, saved this one. It has `show_to_call`, under
// the title Daybreak.
pub fn play_uncalled(scene: fn()) {
  play_later([("data/state.0", uncalled_0), ("data/state.1", uncalled_1)], scene)
}

const invited_0: [u8] = embed "old_release/invited/state.0"
const invited_1: [u8] = embed "old_release/invited/state.1"
const invited_end: [u8] = embed "old_release/invited/state.end"

// The release at 2c8e3b5, which kept no invitation's sender, saved this one. Pat, a second
// producer, has invited Lee, whose link has this code.
pub const lees_code = "1d14f298811f907c5f6dcef0fd164d9n"

pub fn play_invited(scene: fn()) {
  play_later(
    [("data/state.0", invited_0), ("data/state.1", invited_1), ("data/state.end", invited_end)],
    scene,
  )
}

// Every scene draws the same idempotency keys, so those in the store have to expire first.
fn play_later(files: [(Str, [u8])], scene: fn()) {
  play_on(files, () => {
    wait(1h)
    scene()
  })
}

pub fn show(title: Str) -> Sample {
  producer = signed_in("producer")
  listed = producer.send(Server.shows.list())
  id = copy (listed.first_where(it => it.title == title) else panic("no such show")).id
  Sample { id, producer, manager: signed_in("fran"), sam: signed_in("sam"), jo: signed_in("jo") }
}
