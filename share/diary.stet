// Finds each job a time at which its stagehand is free.
import ./spans { Span }
import ./stage_jobs { Job }

pub data Booking { job: Job, slot: Span }

pub type Diary { pub readonly bookings: List<Booking> = [] }
  // Nobody has two jobs at once.
  claim every a in @bookings {
    every b in @bookings { a.job == b.job or not a.blocks(b.job, b.slot) }
  }

pub fn Diary.new() -> Diary { Diary {} }

fn Booking.blocks(self, job: Job, slot: Span) -> Bool {
  @job.details.stagehand_id == job.details.stagehand_id and @slot.overlaps(slot)
}

// Books the first gap in `allowed` that's long enough, or returns none if there isn't one.
pub fn Diary.book(edit self, job: Job, allowed: Span) -> Span? {
  claim if result is some(slot) {
    allowed.contains(slot)
      and slot.until - slot.from == job.details.minutes
      and @bookings.has(Booking { job, slot })
  }

  claim every booking in old @bookings { @bookings.has(booking) }

  var from = allowed.from
  while from + job.details.minutes <= allowed.until {
    slot = Span { from, until: from + job.details.minutes }
    if @bookings.first_where(it => it.blocks(job, slot)) is some(other) {
      from = other.slot.until
    } else {
      @bookings.push(Booking { job, slot })
      return slot
    }
  }

  none
}
