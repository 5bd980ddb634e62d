// Finds each job a time at which its stagehand is free.
import ./spans { Span }
import ./stage_jobs { Job }

pub data Booking { job: Job, slot: Span }

pub type Diary { pub readonly bookings: List<Booking> = [] }
  // Nobody has two jobs at once.
  claim every a in @bookings {
    every b in @bookings { a.job == b.job or not a.blocks(b.job, b.slot) }
  }

pub fn Diary.new() -> Diary { Diary {} }

fn Booking.blocks(self, job: Job, slot: Span) -> Bool {
  @job.details.stagehand_id == job.details.stagehand_id and @slot.overlaps(slot)
}

// Books the first gap in `allowed` that's long enough, or returns none if there isn't one.
pub fn Diary.book(edit self, job: Job, allowed: Span) -> Span? {
  claim if result is some(slot) {
    allowed.contains(slot)
      and slot.until - slot.from == job.details.minutes
      and @bookings.has(Booking { job, slot })
  }

  claim every booking in old @bookings { @bookings.has(booking) }
  claim if result is some(slot) {
    @bookings == old @bookings + [Booking { job, slot }]
  } else {
    @bookings == old @bookings
  }

  // No earlier start would have done.
  claim every start in allowed.from..=allowed.until - job.details.minutes {
    (result is some(slot) and slot.from <= start) or is_taken(old @bookings, job, start)
  }

  var from = allowed.from
  while from + job.details.minutes <= allowed.until {
    // A booking that's in the way blocks each start until it ends, so no gap is skipped.
    invariant every start in allowed.from..from { is_taken(@bookings, job, start) }

    slot = Span { from, until: from + job.details.minutes }
    if @bookings.first_where(it => it.blocks(job, slot)) is some(other) {
      from = other.slot.until
    } else {
      @bookings.push(Booking { job, slot })
      return slot
    }
  }

  none
}

// Whether the job's stagehand would have another job at some point, if it began at `start`.
pub spec fn is_taken(bookings: [Booking], job: Job, start: Int) -> Bool {
  any other in bookings {
    other.job.details.stagehand_id == job.details.stagehand_id
      and other.slot.from < start + job.details.minutes
      and start < other.slot.until
  }
}
