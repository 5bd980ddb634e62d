// One morning's show.
import time
import ./running_order { RunningOrder, Segment, Title }
import ./spans { minute_of }
import ./stage_jobs { Job, Placing }

pub data ShowDetails {
  title: Title,
  date: time.Date,
  crew_call: time.TimeOfDay,
  on_air: time.TimeOfDay,
} where minute_of(crew_call) <= minute_of(on_air), "The crew call can't be after the show starts."

// `segments` is in order, and includes those that are on standby.
pub data Show { details: ShowDetails, segments: List<Segment> = [] }

pub fn Show.running_order(self) -> RunningOrder {
  claim result.crew_call == Int(@details.crew_call.hour) * 60 + @details.crew_call.minute
  claim result.on_air == Int(@details.on_air.hour) * 60 + @details.on_air.minute
  claim result.segments == @segments.filter(segment => not segment.is_standby)

  // A segment that has been dropped never takes airtime, and no other is ever left out.
  claim every segment in @segments { result.segments.has(segment) != segment.is_standby }

  RunningOrder {
    crew_call: minute_of(@details.crew_call),
    on_air: minute_of(@details.on_air),
    segments: @segments.filter(segment => not segment.is_standby),
  }
}

pub fn Show.placing_of(self, segment_id: Str) -> Placing {
  at = @segments.find_where(it => it.id == segment_id) else panic("a job's segment exists")
  earlier = @segments[..at].filter(it => not it.is_standby and it.shares_area_with(@segments[at]))
  Placing { area_id: @segments[at].area_id, earlier_uses: earlier.map(it => it.id) }
}

// A reshuffle never removes a tick. But if it has sent the segment to another area, or put another
// segment into the area first, what was set up may not be there when it's needed.
pub fn Show.may_have_undone(self, job: Job) -> Bool {
  then = job.tick?.placing else return false
  now = @placing_of(job.segment_id)
  now.area_id != then.area_id or now.earlier_uses.any(id => not then.earlier_uses.has(id))
}
