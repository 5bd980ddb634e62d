// What the plan's claims mean by a job's first gap. None of this is built.
part of plan

// Each job starts as soon as its stagehand is free, and clashes only if they never are. `taken` has
// the times that the earlier setups were given.
spec fn have_first_gaps(jobs: [TimedJob], window: Span, taken: [Booking]) -> Bool {
  spare = window.until - window.from - minutes_kept(jobs)
  every i in 0..jobs.size { has_first_gap(jobs[i], jobs[..i], window, spare, taken) }
}

// A job comes after those ahead of it, and may only wait for the setup's spare minutes.
spec fn has_first_gap(
  timed: TimedJob,
  ahead: [TimedJob],
  window: Span,
  spare: Int,
  taken: [Booking],
) -> Bool {
  first = end_of(ahead, window)
  last = window.from + minutes_kept(ahead) + spare
  match timed.timing {
    :planned(slot) => first <= slot.from <= last
      and every start in first..slot.from { is_taken(taken, timed.job, start) }
    :clash => first <= last and every start in first..=last { is_taken(taken, timed.job, start) }
    :squeezed_out => true
  }
}

// When these jobs are over. One that clashes keeps its room, so that someone else can take it.
spec fn end_of(jobs: [TimedJob], window: Span) -> Int {
  last = jobs.last() else return window.from
  if last.timing is :planned(slot) { return slot.until }
  end_of(jobs[..jobs.size - 1], window) + last.job.details.minutes
}

spec fn minutes_kept(jobs: [TimedJob]) -> Int {
  jobs.sum(timed => if timed.timing is :squeezed_out { 0 } else { timed.job.details.minutes })
}

spec fn is_needed_in(window: Span, job: Job, taken: [Booking]) -> Bool {
  any other in taken {
    other.job.details.stagehand_id == job.details.stagehand_id
      and other.slot.from < window.until
      and window.from < other.slot.until
  }
}

spec fn bookings_of(setups: [Setup]) -> [Booking] {
  setups.flat_map(setup => bookings_in(setup.jobs))
}

spec fn bookings_in(jobs: [TimedJob]) -> [Booking] {
  jobs.flat_map(timed => {
    if timed.timing is :planned(slot) { [Booking { job: timed.job, slot }] } else { [] }
  })
}
