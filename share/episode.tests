import ./plan { job }
import ./reshuffle { Change, apply, change_to, revising, sample_episode }
import ./running_order { SegmentDetails }
import ./stage_jobs { Tick }

// Whether a job for the curry, ticked after the `earlier` changes, is flagged after the `later`.
fn is_flagged(earlier: [Change], later: [Change]) -> Bool {
  then = apply(sample_episode(), earlier)
  tick = Tick { at: Moment.epoch(), day: then.details.date, placing: then.placing_of("Curry") }
  apply(then, later).may_have_undone(Job { ..job("Lay", "Curry", 5, "jo"), tick })
}

fn send_to(title: Text, area_id: Text?) -> Change {
  revising(title, SegmentDetails { title: "Moved", minutes: 5, area_id })
}

test "finished work is flagged if a segment gets into its area first, by a move or from standby" {
  away = each(change_to("Pancakes", :move_after("Band")), change_to("Pancakes", :drop))
  back = [change_to("Pancakes", :put_back), change_to("Pancakes", :move_before("Yoga"))]
  expect is_flagged([away], back) and not is_flagged([], [away])
}

test "so is work whose area has been swapped to another segment, though as many come before it" {
  expect is_flagged([], [send_to("Pancakes", "sofa"), send_to("Papers", "kitchen")])
}

test "a later segment, one on standby or another break doesn't undo anything" {
  expect not is_flagged([], [send_to("Band", "kitchen")])
  expect not is_flagged([], [send_to("Papers", "kitchen"), change_to("Papers", :drop)])
  expect not is_flagged([send_to("Curry", none)], [send_to("Papers", none)])
}
