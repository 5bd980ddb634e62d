import ./drawn_shows { DrawnCalling, DrawnShow, Pick, Place }
import ./plain_plan { plain_plan }
import ./plan { Setup, job, sample_order }
import ./stage_jobs { Tick }

// The kitchen is free from 07:08 to 07:18 for the curry, and the stage from 07:12 to 07:25.
fn warned_of(jobs: [Job], giver_id: Str, taker_id: Str) -> List<Text> {
  new_clashes(sample_order(), jobs, apply(jobs, giver_id, taker_id)).map(it => it.id)
}

test "a new clash can be a job that moves, or one of the taker's own" {
  jobs = [job("Clear", "Curry", 9, "sam"), job("Drums", "Band", 9, "jo")]
  expect warned_of(jobs, "sam", "jo") == ["Drums"] and warned_of(jobs, "jo", "sam") == ["Drums"]
  expect warned_of(jobs, "sam", "priya").is_empty()
}

test "it can be a third person's, whose job waits behind one that moves" {
  jobs = [
    job("Wait", "Papers", 40, "jo"),
    job("Clear", "Curry", 4, "sam"),
    job("Lay", "Curry", 4, "priya"),
    job("Drums", "Band", 9, "priya"),
  ]
  expect warned_of(jobs, "sam", "jo") == ["Drums"]
}

test "a job that clashes already isn't named, though it has changed hands" {
  jobs = [job("Clear", "Curry", 9, "sam"), job("Drums", "Band", 9, "sam")]
  expect warned_of(jobs, "sam", "jo").is_empty()
}

fn unfinished_clashes(setups: [Setup]) -> List<Text> {
  setups
    .flat_map(setup => setup.jobs)
    .filter(it => it.timing is :clash and it.job.tick is none)
    .map(it => it.job.id)
}

test "the new clashes are how two plain plans differ, in the show's order" (
  drawn: DrawnShow,
  calling: DrawnCalling?,
  ticked: List<Place>,
  giver: Pick,
  taker: Pick,
) {
  (show, minute) = calling?.applied_to(drawn.show()) else (drawn.show(), 0)
  (giver_id, taker_id) = (Text("hand {giver}"), Text("hand {taker}"))
  var before = drawn.all_jobs(), after = List<Job>()
  for at in ticked.filter(it => it < before.size) {
    before[at].tick = Tick { at: Moment.epoch(), day: show.details.date }
  }

  for it in before {
    after.push(it)
    if it.tick is none and it.details.stagehand_id == giver_id {
      after[after.size - 1].details.stagehand_id = taker_id
    }
  }

  known = unfinished_clashes(plain_plan(show, before, minute))
  expect apply(before, giver_id, taker_id) == after
  expect new_clashes(show.order_at(minute), before, after).map(it => it.id)
    == unfinished_clashes(plain_plan(show, after, minute)).filter(id => not known.has(id))
}
