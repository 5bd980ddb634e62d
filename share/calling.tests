import ./drawn_shows { DrawnCalling, DrawnShow, DrawnStep, Place }
import ./plain_plan { plain_plan }
import ./reshuffle { apply, change_to, sample_show }

// Each segment that has started, with its area and its start, and then whether any is left to end.
fn gone_out(show: Show) -> (List<(Text, Text?, Int)>, Bool) {
  planned = plain_plan(show, [], 0)
  started = planned[..min(planned.size, show.calling.presses.size)]
  (
    started.map(it => (it.segment.id, it.segment.area_id, it.airtime.from)),
    planned.size < show.calling.presses.size,
  )
}

test "a reshuffle is objected to just if it changes what has gone out" (
  drawn: DrawnShow,
  calling: DrawnCalling,
  steps: List<(Place, DrawnStep)>,
) {
  (show, _) = calling.applied_to(drawn.show())
  changes = drawn.changes(steps)
  for tried in changes.map(it => apply(show, [it])) + [apply(show, changes)] {
    expect (objection(show, tried) is none) == (gone_out(tried) == gone_out(show))
  }
}

test "on air, a segment goes back to its own place, or else straight after the one on air" {
  away = apply(sample_show(), ["Pancakes", "Curry"].map(it => change_to(it, :drop)))
  (presses, title, wanted) = each(
    (1, "Pancakes", "Yoga Pancakes Papers Band"),
    (2, "Pancakes", "Yoga Papers Pancakes Band"),
    (3, "Pancakes", "Yoga Papers Band Pancakes"),
    (1, "Curry", "Yoga Papers Curry Band"),
    (3, "Curry", "Yoga Papers Band Curry"),
    (2, "Yoga", "Yoga Papers Band"),
  )
  show = Show { ..away, calling: Calling { presses: List.filled(presses, 420) } }
  after = apply(show, [change_to(title, :put_back)])
  expect after.running_order().segments.map(it => it.title).join(" ") == wanted
  expect objection(show, after) is none
}
