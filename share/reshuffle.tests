import time
import ./drawn_shows { DrawnShow, DrawnStep, Place }
import ./plan { sample_order }
import ./show { ShowDetails }

pub fn sample_show() -> Show {
  details = ShowDetails {
    title: "Daybreak",
    date: time.Date.of(2027, 3, 2) else never,
    crew_call: time.TimeOfDay.of(6, 30, 0) else never,
    on_air: time.TimeOfDay.of(7, 0, 0) else never,
  }

  Show { details, segments: sample_order().segments }
}

pub fn change_to(segment_id: Text, step: Step) -> Change { Change { segment_id, step } }

// Gives one of the sample's segments these details.
pub fn revising(segment_id: Text, to: SegmentDetails) -> Change {
  segment = sample_order().segments.first_where(it => it.id == segment_id) else never
  change_to(segment_id, :revise(Revision { from: segment.details(), to }))
}

fn order_after(changes: [Change]) -> Text {
  apply(sample_show(), changes).running_order().segments.map(it => it.title).join(" ")
}

test "a segment moves up, down or to the end" {
  expect order_after([change_to("Curry", :move_before("Yoga"))])
    == "Pancakes Curry Yoga Papers Band"
  expect order_after([change_to("Yoga", :move_before("Band"))]) == "Pancakes Papers Curry Yoga Band"
  expect order_after([change_to("Yoga", :move_after("Band"))]) == "Pancakes Papers Curry Band Yoga"
}

test "a dropped segment comes back to its old place" {
  expect order_after([change_to("Yoga", :drop)]) == "Pancakes Papers Curry Band"
  expect order_after([change_to("Yoga", :drop), change_to("Yoga", :put_back)]) == order_after([])
}

test "a change that names a deleted segment, or moves one next to itself, does nothing" {
  odd = each(
    change_to("Quiz", :drop),
    change_to("Yoga", :move_before("Quiz")),
    change_to("Yoga", :move_before("Yoga")),
    change_to("Yoga", :move_after("Quiz")),
    change_to("Yoga", :move_after("Yoga")),
  )
  expect order_after([odd]) == order_after([])
}

test "each change does what it says to its own segment, and leaves the others in their order" (
  drawn: DrawnShow,
  steps: List<(Place, DrawnStep)>,
) {
  var show = drawn.show()
  for change in drawn.changes(steps) {
    after = apply(show, [change])
    id = change.segment_id
    expect after.segments.filter(it => it.id != id) == show.segments.filter(it => it.id != id)
    var place = show.segments.find_where(it => it.id == id) else continue
    var wanted = copy show.segments[place]
    others = show.segments.filter(it => it.id != id)
    match change.step {
      :move_before(next) => place = others.find_where(it => it.id == next) else place
      :move_after(previous) => if others.find_where(it => it.id == previous) is some(i) {
        place = i + 1
      }
      :revise(Revision { from, to }) => {
        if to.title != from.title { wanted.title = to.title }
        if to.minutes != from.minutes { wanted.minutes = to.minutes }
        if to.area_id != from.area_id { wanted.area_id = to.area_id }
      }
      :drop => wanted.is_standby = true
      :put_back => wanted.is_standby = false
    }

    expect after.segments[place] == wanted
    show = after
  }

  expect apply(drawn.show(), drawn.changes(steps)) == show
}

test "it makes no difference whether a segment is added before or after a reshuffle is published" (
  drawn: DrawnShow,
  steps: List<(Place, DrawnStep)>,
) {
  (show, changes) = (drawn.show(), drawn.changes(steps))
  added = Segment { id: "new", title: "Goodbye", minutes: 3, area_id: none }
  grown = Show { ..show, segments: show.segments + [added] }
  expect apply(grown, changes).segments == apply(show, changes).segments + [added]
}
