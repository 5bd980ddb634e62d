// The jobs that set an area up for a segment.
import time
import ./running_order { Title, max_segments }
import ./spans { Minutes }

pub data Stagehand { key id: Text, name: Text }

pub data JobDetails { title: Title, minutes: Minutes, stagehand_id: Text }

// Where a segment came in the show: its area, and the ids of the segments that use that area first.
pub data Placing { area_id: Text? = none, earlier_uses: List<Text> = [] }

// A job as its stagehand was shown it. A browser sends this and its placing is saved, so that can't
// be much larger than a real one, whose ids are 32 bytes each.
pub data Briefing { details: JobDetails, day: time.Date, placing: Placing }
  where placing.earlier_uses.size <= max_segments
    and placing.earlier_uses.all(id => id.size <= 64)
    and (placing.area_id?.size else 0) <= 64

// The show's day and the placing of the job's segment, as its stagehand saw them when they ticked.
pub data Tick { at: Moment, day: time.Date, placing: Placing = Placing {} }

pub data Job { key id: Text, segment_id: Text, details: JobDetails, tick: Tick? = none }

pub fn Job.is_done(self) -> Bool { @tick is not none }
