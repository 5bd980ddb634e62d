// Tries each kind of change on generated shows, which may overlap already, and compares what's
// refused with a count of every minute.
import calls { Edit, Seen }
import time
import server/saved_state
import ../share/preview { Preview }
import ../share/reshuffle { Change }
import ../share/roles { Role }
import ../share/running_order { Segment, SegmentDetails, Title }
import ../share/show { Show, ShowDetails }
import ./segments
import ./shows

// Times are on a grid of four hours, give or take a minute, so that shows often just meet.
type Pick = Int where 0 <= it <= 2
type Slot = Int where 0 <= it <= 5
type Few<T> = List<T> where it.size <= 8

data Times { day: Pick, one: (Slot, Bool), other: (Slot, Bool) }
data DrawnSegment { is_short: Bool, is_standby: Bool }
data Drawn { times: Times, segments: Few<DrawnSegment> }

type Action = create(Times) | copy_to(Times) | move(Times) | add(Bool) | swap_standby(Few<Slot>)

fn time_at(place: (Slot, Bool)) -> time.TimeOfDay {
  time.TimeOfDay.of(place.0 * 4, if place.1 { 1 } else { 0 }, 0) else never
}

fn Times.details(self, title: Title) -> ShowDetails {
  (one, other) = (time_at(@one), time_at(@other))
  date = time.Date.of(2027, 3, 1 + @day) else never
  ShowDetails { title, date, crew_call: min(one, other), on_air: max(one, other) }
}

fn segment(id: Text, is_short: Bool, is_standby: Bool) -> Segment {
  Segment { id, title: "Chat", minutes: if is_short { 1 } else { 240 }, area_id: none, is_standby }
}

fn Drawn.show(self, title: Title) -> Show {
  var show = Show { details: @times.details(title) }
  for i, it in @segments {
    show.segments.push(segment("{i}", it.is_short, it.is_standby))
  }

  show
}

// Each minute that the show holds, in order.
fn minutes_of(show: Show) -> List<Moment> {
  var clock = show.details.date.at(show.details.crew_call), held = List<Moment>()
  var end = show.details.date.at(show.details.on_air)
  for it in show.segments {
    if not it.is_standby { end += 1m * it.minutes }
  }

  while clock < end {
    held.push(clock)
    clock += 1m
  }

  held
}

fn changes_for(show: Show, places: [Slot]) -> List<Change> {
  places.filter_map(at => {
    it = try show.segments.get(at)
    Change { segment_id: it.id, step: if it.is_standby { :put_back } else { :drop } }
  })
}

fn outcome(show: Show, action: Action) -> Show {
  match action {
    :create(times) => Show { details: times.details("New") }
    :copy_to(times) => Show { ..show, details: times.details("New") }
    :move(times) => Show { ..show, details: times.details(show.details.title) }
    :add(is_short) => Show { ..show, segments: show.segments + [segment("new", is_short, false)] }
    :swap_standby(places) => reshuffle.apply(show, changes_for(show, places))
  }
}

fn perform(edit db: State, edit tx: saved_state.Tx, show: Show, action: Action) {
  (id, after) = (Text(show.details.title), outcome(show, action))
  match action {
    :create(_) => _ = shows.create(edit db, edit tx, after.details)
    :copy_to(_) => _ = shows.copy_to(edit db, edit tx, id, after.details)
    :move(_) => _ = shows.update(edit db, edit tx, id, Edit.of(show.details, after.details))
    :add(is_short) => _ = segments.add(edit db, edit tx, id, segment("", is_short, false).details())
    :swap_standby(places) => {
      seen = Seen.of(Preview(show, after, [], 0))
      segments.publish(edit db, edit tx, id, changes_for(show, places), 0, seen)
    }
  }
}

test "a change is refused just if it shares a new minute, and the earliest show in its way is named" (
  subject: Drawn,
  others: Few<Drawn>,
  action: Action,
) {
  show = subject.show("Subject")
  var saved: List<Show> = [show]
  for i, it in others { saved.push(it.show(Title("Other {i}"))) }

  after = outcome(show, action)
  had = Set.of(if after.details.title == "New" { [] } else { minutes_of(show) })
  gained = Set.of(minutes_of(after).filter(it => not had.has(it)))
  in_the_way = saved.filter(other => {
    other.details.title != after.details.title and minutes_of(other).any(it => gained.has(it))
  })

  var db = state_with(saved)
  var tx = saved_state.fake_tx("pat", Moment.epoch(), Role.producer.rank())
  sharing = Set.of(minutes_of(show))
  rivals = saved[1..].filter(other => minutes_of(other).any(it => sharing.has(it)))
  expect db.overlaps_of(author(tx), "Subject").map(it => it.title).sorted()
    == rivals.map(it => Text(it.details.title))

  if in_the_way.map(it => minutes_of(it)[0]).min() is some(first) {
    earliest = in_the_way.filter(it => minutes_of(it)[0] == first)
    expect perform(edit db, edit tx, show, action) fails e
      and earliest.any(it => "{e}".contains("“{it.details.title}”"))
  } else {
    expect perform(edit db, edit tx, show, action) succeeds
  }
}
