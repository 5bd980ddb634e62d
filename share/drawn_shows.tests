// Generated shows. They have few areas and stagehands, and short times, so that jobs often compete.
import time
import ./plan { job }
import ./reshuffle { Change, Revision, sample_show }
import ./running_order { Segment, SegmentDetails, Title }
import ./show { Calling, Show, ShowDetails }
import ./spans { ClockMinute }
import ./stage_jobs { Job }

pub type Short = Int where 1 <= it <= 6
pub type Pick = Int where 0 <= it <= 2
pub type Place = Int where 0 <= it <= 11

pub data DrawnSegment { minutes: Short, area: Pick?, luck: Place }
pub data DrawnJob { segment: Place, minutes: Short, stagehand: Pick }

// The crew are called `lead` minutes before 06:59. The jobs are in no particular order.
pub data DrawnShow { lead: Place, segments: List<DrawnSegment>, jobs: List<DrawnJob> }

pub fn DrawnShow.show(self) -> Show {
  crew_call = time.TimeOfDay.of(6, u8(59 - @lead), 0) else never
  var segments = List<Segment>()
  for i, drawn in @segments {
    segments.push(Segment {
      id: "{i}",
      title: Title("Segment {i}"),
      minutes: drawn.minutes,
      area_id: drawn.area.map(area => "area {area}"),
      is_standby: drawn.luck == 7,
    })
  }

  Show { details: ShowDetails { ..sample_show().details, crew_call }, segments }
}

// The first press comes that long after the crew call, and each of the others after the one before.
// The present minute may be before the latest, as it is on a slow clock.
pub data DrawnCalling { gaps: List<Place>, since: Place }

pub fn DrawnCalling.applied_to(self, show: Show) -> (Show, ClockMinute) {
  var minute = 6 * 60 + Int(show.details.crew_call.minute), presses = List<ClockMinute>()
  for gap in @gaps[..min(@gaps.size, show.segments.count(it => not it.is_standby) + 1)] {
    minute += gap
    presses.push(minute)
  }

  (Show { ..show, calling: Calling { presses } }, minute + @since - 2)
}

pub fn DrawnShow.all_jobs(self) -> List<Job> {
  var jobs = List<Job>()
  if @segments.is_empty() { return jobs }
  for i, drawn in @jobs {
    segment_id: Text = "{drawn.segment % @segments.size}"
    jobs.push(job(Title("job {i}"), segment_id, drawn.minutes, "hand {drawn.stagehand}"))
  }

  jobs
}

pub data DrawnDetails { title: Pick, minutes: Short, area: Pick? }

fn DrawnDetails.details(self) -> SegmentDetails {
  area_id = @area.map(it => Text("area {it}"))
  SegmentDetails { title: Title("Title {@title}"), minutes: @minutes, area_id }
}

// A revision may start from details that someone else has changed since.
pub type DrawnStep =
  | move_before(Place)
  | move_after(Place)
  | revise(DrawnDetails, DrawnDetails)
  | drop
  | put_back

// A place past the last segment's stands for one that has been deleted.
pub fn DrawnShow.changes(self, steps: [(Place, DrawnStep)]) -> List<Change> {
  places = @segments.size + 1
  steps.map(((place, step)) => Change {
    segment_id: "{place % places}",
    step: match step {
      :move_before(next) => :move_before("{next % places}")
      :move_after(previous) => :move_after("{previous % places}")
      :revise(from, to) => :revise(Revision { from: from.details(), to: to.details() })
      :drop => :drop
      :put_back => :put_back
    },
  })
}
