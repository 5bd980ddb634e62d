import ./drawn_shows { DrawnShow, Pick }
import ./plan { job, sample_order, setups }
import ./stage_jobs { Job }

fn sams_list(jobs: [Job]) -> List<Text> {
  for_stagehand(setups(sample_order(), jobs), "sam").map(it => it.timed.job.id)
}

test "jobs go by when they're to be done, and not by the running order" {
  jobs = [
    job("Oven", "Pancakes", 20, "jo"),
    job("Batter", "Pancakes", 5, "sam"),
    job("Cushions", "Papers", 3, "sam"),
  ]
  expect sams_list(jobs) == ["Cushions", "Batter"]
}

test "a job that's squeezed out stays in the list, after the one that it follows" {
  jobs = [
    job("Drums", "Band", 5, "sam"), job("Clear", "Curry", 3, "sam"), job("Lay", "Curry", 9, "sam"),
  ]
  expect sams_list(jobs) == ["Clear", "Lay", "Drums"]
}

test "a list has all its stagehand's jobs for a segment, in order, whether or not they have a time" (
  drawn: DrawnShow,
  hand: Pick,
) {
  (show, jobs) = (drawn.show(), drawn.all_jobs())
  listed = for_stagehand(setups(show.running_order(), jobs), "hand {hand}")
  for segment in show.segments {
    theirs =
      jobs.filter(it => it.segment_id == segment.id and it.details.stagehand_id == "hand {hand}")
    shown = listed.filter(it => it.segment == segment).map(it => it.timed.job)
    expect if segment.is_standby { shown.is_empty() } else { shown == theirs }
  }

  expect listed.all(it => it.window.from <= it.turn <= it.window.until)
}
