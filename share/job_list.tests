import ./plan { job, sample_order, setups }
import ./stage_jobs { Job }

fn sams_list(jobs: [Job]) -> List<Text> {
  for_stagehand(setups(sample_order(), jobs), "sam").map(it => it.timed.job.id)
}

test "jobs go by when they're to be done, and not by the running order" {
  jobs = [
    job("Oven", "Pancakes", 20, "jo"),
    job("Batter", "Pancakes", 5, "sam"),
    job("Cushions", "Papers", 3, "sam"),
  ]
  expect sams_list(jobs) == ["Cushions", "Batter"]
}

test "a job that's squeezed out stays in the list, after the one that it follows" {
  jobs = [
    job("Drums", "Band", 5, "sam"), job("Clear", "Curry", 3, "sam"), job("Lay", "Curry", 9, "sam"),
  ]
  expect sams_list(jobs) == ["Clear", "Lay", "Drums"]
}
