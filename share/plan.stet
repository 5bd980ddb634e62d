// Fits the jobs into their windows. The server and the page's preview both go by this.
part first_gap

import ./diary { Booking, Diary, is_taken }
import ./running_order { RunningOrder, Segment }
import ./spans { Span }
import ./stage_jobs { Job }

pub type Timing =
  | planned(Span)
  | squeezed_out  // With the jobs before it, it runs past the end of the window.
  | clash         // The window has room for it, but its stagehand is needed for another setup.

pub data TimedJob { job: Job, timing: Timing }

// `previous` is the segment whose end opens the window, or none if the crew call does.
pub data Setup {
  segment: Segment,
  airtime: Span,
  window: Span,
  previous: Segment?,
  jobs: List<TimedJob>,
}

pub fn Setup.minutes(self) -> Int { @jobs.sum(timed => timed.job.details.minutes) }

// This is negative if the setup doesn't fit.
pub fn Setup.minutes_spare(self) -> Int { @window.minutes() - @minutes() }

pub fn Setup.minutes_short(self) -> Int { max(0, -@minutes_spare()) }

pub fn Setup.fits(self) -> Bool {
  claim result == (@jobs.sum(timed => timed.job.details.minutes) <= @window.until - @window.from)

  @minutes_short() == 0
}

// Gives a setup for each segment, in order. Earlier segments get first call on the stagehands.
pub fn setups(order: RunningOrder, jobs: [Job]) -> List<Setup> {
  claim terminates
  claim result.size == order.segments.size

  // A setup has just its segment's jobs, unchanged and in the order that they were given in.
  claim every i in 0..result.size {
    result[i].jobs.map(timed => timed.job)
      == jobs.filter(job => job.segment_id == order.segments[i].id)
  }

  // A setup's minutes are the total of all the jobs for its segment.
  claim every i in 0..result.size {
    result[i].segment == order.segments[i]
      and result[i].minutes() == jobs
        .filter(job => job.segment_id == order.segments[i].id)
        .sum(job => job.details.minutes)
  }

  // The jobs that are squeezed out are just those that run past the window.
  claim every setup in result { are_squeezed_rightly(setup.jobs, setup.window) }

  // Any other job gets the first gap that earlier setups leave it, and clashes only if there's
  // none.
  claim every i in 0..result.size {
    have_first_gaps(result[i].jobs, result[i].window, bookings_of(result[..i]))
  }

  // Nobody is told that they're needed elsewhere unless they're planned to be, during that window.
  claim every i in 0..result.size {
    every timed in result[i].jobs {
      if timed.timing is :clash {
        is_needed_in(result[i].window, timed.job, bookings_of(result[..i]))
      }
    }
  }

  // A setup's jobs are done one after another, in the floor manager's order.
  claim every setup in result { are_in_turn(setup.jobs) }

  // Every job that has a time is inside its setup's window.
  claim every i in 0..result.size {
    result[i].airtime == order.airtime(i)
      and result[i].window == order.window(i)
      and are_within(result[i].jobs, result[i].window)
  }

  // No job is planned for a time when its area is on camera.
  claim every one in result {
    every other in result {
      every timed in one.jobs { not is_in_shot(timed, one.segment, other) }
    }
  }

  // Nobody is planned to do two jobs at once.
  claim every one in result {
    every other in result {
      every a in one.jobs {
        every b in other.jobs { not is_double_booking(a, b) }
      }
    }
  }

  var booked = Diary(), found = List<Setup>()
  for index, segment in order.segments {
    invariant every setup in found { are_booked(setup.jobs, booked) }
    invariant booked.bookings == bookings_of(found)

    window = order.window(index)
    found.push(Setup {
      segment,
      airtime: order.airtime(index),
      window,
      previous: order.previous_use(index).map(at => order.segments[at]),
      jobs: time_jobs(jobs.filter(job => job.segment_id == segment.id), window, edit booked),
    })
  }

  found
}

// One setup's jobs are done one after another, each as early as its stagehand can.
fn time_jobs(jobs: [Job], window: Span, edit booked: Diary) -> List<TimedJob> {
  proved require window.from <= window.until
  claim result.map(timed => timed.job) == jobs
  claim are_squeezed_rightly(result, window)
  claim result.sum(timed => timed.job.details.minutes) == jobs.sum(job => job.details.minutes)
  claim are_within(result, window) and are_booked(result, booked)
  claim every booking in old booked.bookings { booked.bookings.has(booking) }
  claim booked.bookings == old booked.bookings + bookings_in(result)
  claim have_first_gaps(result, window, old booked.bookings) and are_in_turn(result)
  claim every it in result {
    if it.timing is :clash { is_needed_in(window, it.job, old booked.bookings) }
  }

  spare = window.minutes() - minutes_that_fit(jobs, window)
  var timed = List<TimedJob>(), earliest = window.from, needed = 0
  for at, job in jobs {
    invariant needed == total_of(jobs[..at])
    invariant are_within(timed, window) and are_booked(timed, booked) and earliest >= window.from
    invariant booked.bookings == old booked.bookings + bookings_in(timed)
    invariant minutes_kept(timed) == min(needed, window.minutes() - spare)
    invariant if needed <= window.minutes() { earliest == end_of(timed, window) }
    invariant earliest <= window.from + minutes_kept(timed) + spare
    invariant every it in timed {
      if it.timing is :planned(slot) { slot.until <= earliest }
    }

    invariant every booking in bookings_in(timed) { booking.slot.until <= earliest }
    invariant are_in_turn(timed)
    invariant every i in 0..timed.size {
      has_first_gap(timed[i], timed[..i], window, spare, old booked.bookings)
    }

    needed += job.details.minutes
    if needed > window.minutes() {
      timed.push(TimedJob { job, timing: :squeezed_out })
      continue
    }

    prove needed == total_of(jobs[..at + 1]) and needed + spare <= window.minutes()

    // A job may only wait for the spare minutes, so that it leaves room for those after it.
    allowed = Span { from: earliest, until: window.from + needed + spare }
    if booked.book(job, allowed) is some(slot) {
      timed.push(TimedJob { job, timing: :planned(slot) })
      earliest = slot.until
    } else {
      timed.push(TimedJob { job, timing: :clash })
      earliest += job.details.minutes
    }
  }

  timed
}

// The total of the jobs that aren't squeezed out.
fn minutes_that_fit(jobs: [Job], window: Span) -> Int {
  claim any i in 0..=jobs.size { result == total_of(jobs[..i]) }
  claim every i in 1..=jobs.size {
    (total_of(jobs[..i]) <= result) == (total_of(jobs[..i]) <= window.minutes())
  }

  var total = 0
  for job in jobs {
    if total + job.details.minutes > window.minutes() { break }
    total += job.details.minutes
  }

  total
}

spec fn total_of(jobs: [Job]) -> Int { jobs.sum(job => job.details.minutes) }

spec fn are_squeezed_rightly(jobs: [TimedJob], window: Span) -> Bool {
  every i in 0..jobs.size {
    (jobs[i].timing is :squeezed_out)
      == (jobs[..i + 1].sum(timed => timed.job.details.minutes) > window.until - window.from)
  }
}

spec fn are_in_turn(jobs: [TimedJob]) -> Bool {
  every j in 0..jobs.size {
    every i in 0..j {
      if jobs[i].timing is :planned(first) and jobs[j].timing is :planned(second) {
        first.until <= second.from
      }
    }
  }
}

spec fn are_within(jobs: [TimedJob], window: Span) -> Bool {
  every timed in jobs {
    if timed.timing is :planned(slot) {
      window.from <= slot.from
        and slot.until <= window.until
        and slot.until - slot.from == timed.job.details.minutes
    }
  }
}

spec fn are_booked(jobs: [TimedJob], booked: Diary) -> Bool {
  every timed in jobs {
    if timed.timing is :planned(slot) { booked.bookings.has(Booking { job: timed.job, slot }) }
  }
}

spec fn is_in_shot(timed: TimedJob, segment: Segment, on_air: Setup) -> Bool {
  segment.area_id is not none
    and segment.area_id == on_air.segment.area_id
    and timed.timing is :planned(slot)
    and max(slot.from, on_air.airtime.from) < min(slot.until, on_air.airtime.until)
}

spec fn is_double_booking(a: TimedJob, b: TimedJob) -> Bool {
  a.job.id != b.job.id
    and a.job.details.stagehand_id == b.job.details.stagehand_id
    and a.timing is :planned(first)
    and b.timing is :planned(second)
    and max(first.from, second.from) < min(first.until, second.until)
}
