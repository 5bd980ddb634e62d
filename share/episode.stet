// One morning's show.
import time
import ./running_order { RunningOrder, Segment, Title }
import ./spans { minute_of }

pub data ShowDetails {
  title: Title,
  date: time.Date,
  crew_call: time.TimeOfDay,
  on_air: time.TimeOfDay,
} where minute_of(crew_call) <= minute_of(on_air), "The crew call can't be after the show starts."

// `segments` is in order, and includes those that are on standby.
pub data Show { details: ShowDetails, segments: List<Segment> = [] }

pub fn Show.running_order(self) -> RunningOrder {
  RunningOrder {
    crew_call: minute_of(@details.crew_call),
    on_air: minute_of(@details.on_air),
    segments: @segments.filter(segment => not segment.is_standby),
  }
}
