import time
import ./episode { ShowDetails }
import ./plan { sample_order }

pub fn sample_episode() -> Show {
  details = ShowDetails {
    title: "Daybreak",
    date: time.Date.of(2027, 3, 2) else never,
    crew_call: time.TimeOfDay.of(6, 30, 0) else never,
    on_air: time.TimeOfDay.of(7, 0, 0) else never,
  }

  Show { details, segments: sample_order().segments }
}

pub fn change_to(segment_id: Text, step: Step) -> Change { Change { segment_id, step } }

fn order_after(changes: [Change]) -> Text {
  apply(sample_episode(), changes).running_order().segments.map(it => it.title).join(" ")
}

test "a segment moves up, down or to the end" {
  expect order_after([change_to("Curry", :move_before("Yoga"))])
    == "Pancakes Curry Yoga Papers Band"
  expect order_after([change_to("Yoga", :move_before("Band"))]) == "Pancakes Papers Curry Yoga Band"
  expect order_after([change_to("Yoga", :move_before(none))]) == "Pancakes Papers Curry Band Yoga"
}

test "a dropped segment comes back to its old place" {
  expect order_after([change_to("Yoga", :drop)]) == "Pancakes Papers Curry Band"
  expect order_after([change_to("Yoga", :drop), change_to("Yoga", :put_back)]) == order_after([])
}

test "a change that names a deleted segment, or moves one before itself, does nothing" {
  odd = each(
    change_to("Quiz", :drop),
    change_to("Yoga", :move_before("Quiz")),
    change_to("Yoga", :move_before("Yoga")),
  )
  expect order_after([odd]) == order_after([])
}
