import ./drawn_shows { DrawnCalling, DrawnShow, DrawnStep, Place }
import ./plain_plan { plain_plan }
import ./plan { job }
import ./reshuffle { Change, apply, change_to, revising, sample_show }
import ./running_order { SegmentDetails }

// The curry's setup takes 9 of its 10 minutes, and the band's takes 5 of its 13.
fn preview_of(earlier: [Change], changes: [Change]) -> Preview {
  jobs = [
    job("Clear", "Curry", 4, "sam"), job("Lay", "Curry", 5, "jo"), job("Drums", "Band", 5, "jo"),
  ]
  before = apply(sample_show(), earlier)
  Preview(before, apply(before, changes), jobs, 0)
}

fn summary(preview: Preview) -> List<Text> {
  preview.effects.map(it => {
    lost = it.squeezed_out.map(affected => affected.id).join(" ")
    "{it.segment.title} {it.outcome.name}: {it.needs} in {it.has}, was {it.had else -1} [{lost}]"
  })
}

test "a move that leaves every setup enough time has no effects" {
  expect summary(preview_of([], [change_to("Band", :move_before("Curry"))])) == []
}

test "moving a segment can squeeze another that hasn't moved" {
  expect summary(preview_of([], [change_to("Papers", each(:move_after("Band"), :drop))]))
    == ["Curry squeezed: 9 in 4, was 10 [Lay]"]
}

test "so can shortening a segment, or giving it another area" {
  shorter = SegmentDetails { title: "Papers", minutes: 4, area_id: "sofa" }
  expect summary(preview_of([], [revising("Papers", shorter)]))
    == ["Curry squeezed: 9 in 8, was 10 [Lay]"]
  in_kitchen = SegmentDetails { title: "Papers", minutes: 6, area_id: "kitchen" }
  expect summary(preview_of([], [revising("Papers", in_kitchen)]))
    == ["Curry squeezed: 9 in 0, was 10 [Clear Lay]"]
}

test "a setup that was already short can stay so, get worse or be rescued" {
  earlier = [change_to("Papers", :drop)]
  expect summary(preview_of(earlier, [change_to("Band", :drop)]))
    == ["Curry still_short: 9 in 4, was 4 [Lay]"]
  expect summary(preview_of(earlier, [change_to("Yoga", :drop)]))
    == ["Curry squeezed: 9 in 0, was 4 [Clear Lay]"]
  expect summary(preview_of(earlier, [change_to("Papers", :put_back)]))
    == ["Curry rescued: 9 in 10, was 4 []"]
}

test "a segment that comes back from standby may not fit, yet rescue another" {
  earlier = [change_to("Papers", :drop), change_to("Curry", :drop)]
  expect summary(preview_of(earlier, [change_to("Curry", :put_back)]))
    == ["Curry squeezed: 9 in 4, was -1 [Lay]", "Band rescued: 5 in 7, was 0 []"]
}

test "a change can need a stagehand in two places, though both setups fit" {
  short_curry = revising("Curry", SegmentDetails { title: "Curry", minutes: 2, area_id: "kitchen" })
  preview = preview_of([], [short_curry])
  expect preview.effects.is_empty() and preview.new_clashes.map(it => it.id) == ["Drums"]
  expect preview_of([short_curry], []).new_clashes.is_empty()
}

test "a preview shows how two plain plans differ, in the show's order and with nothing twice" (
  drawn: DrawnShow,
  calling: DrawnCalling?,
  steps: List<(Place, DrawnStep)>,
) {
  (before, minute) = calling?.applied_to(drawn.show()) else (drawn.show(), 0)
  jobs = drawn.all_jobs()
  after = apply(before, drawn.changes(steps))
  (old_plan, new_plan) = (plain_plan(before, jobs, minute), plain_plan(after, jobs, minute))
  var lines = List<Text>(), clashing = List<Text>()
  for setup in new_plan {
    was = old_plan.first_where(it => it.segment.id == setup.segment.id)
    needs = setup.jobs.sum(it => it.job.details.minutes)
    (had, has) = (was?.window.minutes(), setup.window.minutes())
    did_fit = needs <= (had else needs)
    for timed in setup.jobs {
      if timed.timing is :clash and was?.jobs.has(timed) != true { clashing.push(timed.job.id) }
    }

    if needs <= has and did_fit { continue }
    outcome = if needs <= has {
      "rescued"
    } else if did_fit or has < (had else has) {
      "squeezed"
    } else {
      "still_short"
    }

    lost = setup.jobs.filter(it => it.timing is :squeezed_out).map(it => it.job.id).join(" ")
    lines.push("{setup.segment.title} {outcome}: {needs} in {has}, was {had else -1} [{lost}]")
  }

  preview = Preview(before, after, jobs, minute)
  expect summary(preview) == lines and preview.new_clashes.map(it => it.id) == clashing
}
