import ./plan { job }
import ./reshuffle { Change, apply, change_to, revising, sample_show }
import ./running_order { SegmentDetails }
import ./stage_jobs { Tick }

// Whether a job for the curry, ticked after the `earlier` changes, needs a check after the `later`.
fn needs_check(earlier: [Change], later: [Change]) -> Bool {
  then = apply(sample_show(), earlier)
  tick = Tick { at: Moment.epoch(), day: then.details.date, placing: then.placing_of("Curry") }
  apply(then, later).needs_check(Job { ..job("Lay", "Curry", 5, "jo"), tick })
}

fn send_to(title: Text, area_id: Text?) -> Change {
  revising(title, SegmentDetails { title: "Moved", minutes: 5, area_id })
}

test "finished work needs a check if another gets into its area first, by a move or from standby" {
  away = each(change_to("Pancakes", :move_after("Band")), change_to("Pancakes", :drop))
  back = [change_to("Pancakes", :put_back), change_to("Pancakes", :move_before("Yoga"))]
  expect needs_check([away], back) and not needs_check([], [away])
}

test "so does work whose area has been swapped to another segment, though as many come before it" {
  expect needs_check([], [send_to("Pancakes", "sofa"), send_to("Papers", "kitchen")])
}

test "a later segment, one on standby or another break doesn't undo anything" {
  expect not needs_check([], [send_to("Band", "kitchen")])
  expect not needs_check([], [send_to("Papers", "kitchen"), change_to("Papers", :drop)])
  expect not needs_check([send_to("Curry", none)], [send_to("Papers", none)])
}

// The sample's segments are planned to last 8, 4, 6, 7 and 5 minutes.
fn airtimes(presses: Presses, minute: ClockMinute) -> Text {
  order = Show { ..sample_show(), calling: Calling { presses } }.order_at(minute)
  List.filled_by(order.segments.size, i => order.airtime(i).label()).join(" ")
}

test "finished segments have their real times, and the rest follow the one on air" {
  expect airtimes([422, 422, 429], each(0, 429, 435))
    == "07:02–07:02 07:02–07:09 07:09–07:15 07:15–07:22 07:22–07:27"
  expect airtimes([422, 422, 429], 436)
    == "07:02–07:02 07:02–07:09 07:09–07:16 07:16–07:23 07:23–07:28"
}

test "the clock doesn't move a show that has ended, or one that nobody has called" {
  expect airtimes([420, 421, 422, 423, 424, 425], 999)
    == "07:00–07:01 07:01–07:02 07:02–07:03 07:03–07:04 07:04–07:05"
  expect airtimes([], 999) == "07:00–07:08 07:08–07:12 07:12–07:18 07:18–07:25 07:25–07:30"
}
