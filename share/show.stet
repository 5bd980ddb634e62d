// One morning's show.
import time
import ./running_order { Presses, RunningOrder, Segment, Title }
import ./spans { ClockMinute, Span, minute_of, minutes_per_day }
import ./stage_jobs { Briefing, Job, Placing }

// How many of the next shows get a card on the first screen.
pub const upcoming_count = 7

pub data ShowDetails {
  title: Title,
  date: time.Date,
  crew_call: time.TimeOfDay,
  on_air: time.TimeOfDay,
} where minute_of(crew_call) <= minute_of(on_air), "The crew call can't be after the show starts."

// How a show has been called. `planned_end` is as it stood at the first press. `turn` counts every
// press and every Back, so that a late one can't pass for new after a press has been taken back.
pub data Calling { presses: Presses = [], planned_end: Int = 0, turn: Int = 0 }

// `segments` is in order, and includes those that are on standby.
pub data Show { details: ShowDetails, segments: List<Segment> = [], calling: Calling = Calling {} }

pub fn Show.is_called(self) -> Bool { not @calling.presses.is_empty() }

// From "Go on air" until "End show". A show that nobody calls never is, whatever the clock says.
pub fn Show.is_on_air(self) -> Bool {
  claim result == (0 < @calling.presses.size <= @segments.count(it => not it.is_standby))

  1 <= @calling.presses.size <= @running_order().segments.size
}

pub fn Show.has_ended(self) -> Bool { @is_called() and not @is_on_air() }

pub fn Show.latest_started(self) -> Segment? {
  segments = @running_order().segments
  segments[..min(segments.size, @calling.presses.size)].last()
}

// The show as it's planned, which is what books the studio.
pub fn Show.running_order(self) -> RunningOrder {
  claim result.presses.is_empty()
  claim result.crew_call == Int(@details.crew_call.hour) * 60 + @details.crew_call.minute
  claim result.on_air == Int(@details.on_air.hour) * 60 + @details.on_air.minute
  claim result.segments == @segments.filter(segment => not segment.is_standby)

  // A segment that has been dropped never takes airtime, and no other is ever left out.
  claim every segment in @segments { result.segments.has(segment) != segment.is_standby }

  RunningOrder {
    crew_call: minute_of(@details.crew_call),
    on_air: minute_of(@details.on_air),
    segments: @segments.filter(segment => not segment.is_standby),
  }
}

// The show as it's really going out, at that minute.
pub fn Show.order_at(self, minute: ClockMinute) -> RunningOrder {
  spec presses = @calling.presses
  spec segments = @running_order().segments
  claim result.segments == segments and result.presses == presses
  claim if presses.is_empty() { result == @running_order() }
  claim result.crew_call == @running_order().crew_call

  // What has started keeps its real time, whatever the clock says.
  claim every i in 0..min(presses.size, segments.size + 1) { result.start(i) == presses[i] }

  // The segment on air ends after its planned length, or at the present minute if that's later.
  claim if 1 <= presses.size <= segments.size {
    result.start(presses.size)
      == max(presses[presses.size - 1] + segments[presses.size - 1].minutes, minute)
  }

  // The rest follow by their planned lengths.
  claim every i in presses.size..segments.size {
    result.start(i + 1) == result.start(i) + segments[i].minutes
  }

  var order = RunningOrder { ..@running_order(), presses: @calling.presses }
  if order.called_segment() is not none {
    order.overrun = max(0, minute - order.start(order.presses.size))
  }

  order
}

// When the show has the studio. To compare days, these minutes are counted from the start of 1970.
pub fn Show.hold(self) -> Span {
  claim every minute: Int { (result.from <= minute < result.until) == @holds(minute) }

  order = @running_order()
  midnight = @details.date.day_number() * minutes_per_day
  Span { from: midnight + order.crew_call, until: midnight + order.broadcast().until }
}

pub spec fn Show.holds(self, minute: Int) -> Bool {
  ShowDetails { date, crew_call, on_air, .. } = @details
  airtime = @segments.sum(it => if it.is_standby { 0 } else { it.minutes })
  (date.day_number() * 24 + crew_call.hour) * 60 + crew_call.minute <= minute
    and minute < (date.day_number() * 24 + on_air.hour) * 60 + on_air.minute + airtime
}

pub fn Show.placing_of(self, segment_id: Str) -> Placing {
  claim every at in 0..@segments.size {
    if @is_at(at, segment_id) {
      result.area_id == @segments[at].area_id
        and every id: Text { result.earlier_uses.has(id) == @uses_area_first(id, at) }
    }
  }

  at = @segments.find_where(it => it.id == segment_id) else panic("a job's segment exists")
  earlier = @segments[..at].filter(it => not it.is_standby and it.shares_area_with(@segments[at]))
  Placing { area_id: @segments[at].area_id, earlier_uses: earlier.map(it => it.id) }
}

pub fn Show.briefing_for(self, job: Job) -> Briefing {
  claim result.details == job.details and result.placing == @placing_of(job.segment_id)
  claim result.day == @details.date

  Briefing { details: job.details, day: @details.date, placing: @placing_of(job.segment_id) }
}

// Whether a finished job is marked "check it". A new day or a reshuffle never removes a tick, but
// what was set up may no longer be there.
pub fn Show.needs_check(self, job: Job) -> Bool {
  claim if job.tick is none { not result }
  claim if job.tick is some(tick) and tick.day != @details.date { result }

  @day_moved_from(job) is not none or @has_reshuffled(job)
}

pub type ReasonToCheck = other_day(time.Date) | reshuffled

// Why a job needs a check. If it has both reasons, the day comes first.
pub fn Show.reasons_to_check(self, job: Job) -> List<ReasonToCheck> {
  claim result.is_empty() == not @needs_check(job)

  var reasons = List<ReasonToCheck>()
  if @day_moved_from(job) is some(day) { reasons.push(:other_day(day)) }
  if @has_reshuffled(job) { reasons.push(:reshuffled) }
  reasons
}

// The day that a job was done for, if the show isn't on that day now.
pub fn Show.day_moved_from(self, job: Job) -> time.Date? {
  tick = try job.tick
  if tick.day != @details.date { tick.day } else { none }
}

// Whether the job's segment has changed area since its tick, or another has got in ahead of it.
fn Show.has_reshuffled(self, job: Job) -> Bool {
  claim if job.tick is none { not result }

  // That's true in those two cases, and no other.
  claim every at in 0..@segments.size {
    if @is_at(at, job.segment_id) and job.tick is some(tick) {
      result
        == (@segments[at].area_id != tick.placing.area_id or any id: Text {
          @uses_area_first(id, at) and not tick.placing.earlier_uses.has(id)
        })
    }
  }

  then = job.tick?.placing else return false
  now = @placing_of(job.segment_id)
  now.area_id != then.area_id or now.earlier_uses.any(id => not then.earlier_uses.has(id))
}

// The claims above, without the tick's record in between. A job that was ticked in `then` needs a
// check in `now` just if that's on another day, its segment has changed area, or another has got
// into the area first.
pub proof fn needs_check_just_if_changed(then: Show, now: Show, job: Job, was_at: Size, at: Size) {
  require then.is_at(was_at, job.segment_id) and now.is_at(at, job.segment_id)
  require job.tick?.placing == then.briefing_for(job).placing
  require job.tick?.day == then.briefing_for(job).day

  claim if now.needs_check(job) returns needs_check {
    needs_check
      == (now.details.date != then.details.date
        or now.segments[at].area_id != then.segments[was_at].area_id
        or any id: Text {
          now.uses_area_first(id, at) and not then.uses_area_first(id, was_at)
        })
  }

  // A stagehand who has checked their work isn't asked again until something changes.
  claim if then.needs_check(job) returns needs_check { not needs_check }
}

spec fn Show.is_at(self, at: Int, segment_id: Str) -> Bool {
  0 <= at < @segments.size
    and @segments[at].id == segment_id
    and every i in 0..at { @segments[i].id != segment_id }
}

// Whether the segment `id` goes out before the one at `at`, from the same area.
spec fn Show.uses_area_first(self, id: Str, at: Int) -> Bool {
  0 <= at < @segments.size and any i in 0..at {
    @segments[i].id == id
      and not @segments[i].is_standby
      and @segments[i].area_id is not none
      and @segments[i].area_id == @segments[at].area_id
  }
}
