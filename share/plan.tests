import time
import ./drawn_shows { DrawnCalling, DrawnShow }
import ./plain_plan { plain_plan }
import ./running_order { Title, at_seven, segment }
import ./spans { Minutes }
import ./stage_jobs { JobDetails, Tick }

pub fn job(title: Title, segment_id: Text, minutes: Minutes, stagehand_id: Text) -> Job {
  Job { id: title, segment_id, details: JobDetails { title, minutes, stagehand_id } }
}

// The kitchen is free from 07:08 to 07:18, and the stage from 07:12 to 07:25.
pub fn sample_order() -> RunningOrder {
  at_seven([
    segment("Pancakes", 8, "kitchen"),
    segment("Yoga", 4, "stage"),
    segment("Papers", 6, "sofa"),
    segment("Curry", 7, "kitchen"),
    segment("Band", 5, "stage"),
  ])
}

fn timings(setup: Setup) -> List<Text> {
  setup.jobs.map(timed => match timed.timing {
    :planned(slot) => slot.label()
    :squeezed_out => "squeezed out"
    :clash => "clash"
  })
}

test "a setup that takes exactly its window fits" {
  planned = setups(sample_order(), [job("Clear", "Curry", 4, "sam"), job("Lay", "Curry", 6, "jo")])
  expect planned[3].fits() and timings(planned[3]) == ["07:08–07:12", "07:12–07:18"]
  expect planned[3].previous?.title == "Pancakes"
}

test "one more minute squeezes out the last job, even though its stagehand is free" {
  planned = setups(sample_order(), [job("Clear", "Curry", 5, "sam"), job("Lay", "Curry", 6, "jo")])
  expect not planned[3].fits() and planned[3].minutes_short() == 1
  expect timings(planned[3]) == ["07:08–07:13", "squeezed out"]
}

test "a finished job still counts toward the total" {
  tick = Tick { at: Moment.epoch(), day: time.date(Moment.epoch()) }
  finished = Job { ..job("Clear", "Curry", 5, "sam"), tick }
  expect setups(sample_order(), [finished, job("Lay", "Curry", 6, "jo")])[3].minutes_short() == 1
}

test "a job waits for a stagehand who is busy with an earlier segment" {
  planned = setups(sample_order(), [job("Drums", "Band", 9, "sam"), job("Lay", "Curry", 8, "sam")])
  expect timings(planned[3]) == ["07:08–07:16"] and timings(planned[4]) == ["07:16–07:25"]
}

test "a clash is put down to the busy stagehand's job, and not the one after it" {
  jobs = [
    job("Lay", "Curry", 8, "sam"), job("Drums", "Band", 6, "sam"), job("Amps", "Band", 4, "jo"),
  ]
  planned = setups(sample_order(), jobs)
  expect planned[4].fits() and timings(planned[4]) == ["clash", "07:18–07:22"]
}

test "a job leaves no room for one that's squeezed out, so it can wait for its stagehand" {
  jobs = [
    job("Lay", "Curry", 8, "sam"), job("Drums", "Band", 6, "sam"), job("Amps", "Band", 9, "jo"),
  ]
  expect timings(setups(sample_order(), jobs)[4]) == ["07:16–07:22", "squeezed out"]
}

test "every job gets the time that a plain plan gives it, or the same reason for having none" (
  drawn: DrawnShow,
) {
  (show, jobs) = (drawn.show(), drawn.all_jobs())
  expect setups(show.running_order(), jobs) == plain_plan(show, jobs, 0)
}

test "so does every job in a show that's being called" (drawn: DrawnShow, calling: DrawnCalling) {
  ((show, minute), jobs) = (calling.applied_to(drawn.show()), drawn.all_jobs())
  expect setups(show.order_at(minute), jobs) == plain_plan(show, jobs, minute)
}

type Short = Int where 1 <= it <= 9
type Pick = Int where 0 <= it <= 2

test "agrees with a walk through the show, minute by minute" (
  drawn: List<(Short, Pick, List<(Short, Pick)>)>,
) {
  // `cameras` has the area that's on air in each minute, from the crew call on.
  var segments = List<Segment>(), jobs = List<Job>(), cameras = List.filled(30, -1)
  var free_minutes = List<Int>()
  for i, (minutes, area, work) in drawn {
    title = Title("{i}")
    segments.push(segment(title, minutes, "{area}"))
    for j, (length, hand) in work { jobs.push(job(Title("{i}.{j}"), title, length, "{hand}")) }
    var free = 0
    for shown in cameras {
      free = if shown == area { 0 } else { free + 1 }
    }

    free_minutes.push(free)
    cameras.grow_by(minutes, area)
  }

  for i, setup in setups(at_seven(segments), jobs) {
    (_, area, work) = drawn[i]
    expect setup.jobs.size == work.size
    expect setup.fits() == (work.sum(it => it.0) <= free_minutes[i])
    expect setup.fits() == setup.jobs.all(timed => timed.timing is not :squeezed_out)
    var last_end = 0
    for timed in setup.jobs {
      :planned(slot) = timed.timing else continue
      expect slot.from >= last_end and not cameras[slot.from - 390..slot.until - 390].has(area)
      last_end = slot.until
    }
  }
}
