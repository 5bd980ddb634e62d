// The jobs that set an area up for a segment.
import ./running_order { Title }
import ./spans { Minutes }

pub data Stagehand { key id: Text, name: Text }

pub data JobDetails { title: Title, minutes: Minutes, stagehand_id: Text }

// Where a segment came in the show: its area, and the ids of the segments that use that area first.
pub data Placing { area_id: Text? = none, earlier_uses: List<Text> = [] }

// `placing` is that of the job's segment when the job was ticked.
pub data Tick { at: Moment, placing: Placing = Placing {} }

pub data Job { key id: Text, segment_id: Text, details: JobDetails, tick: Tick? = none }

pub fn Job.is_done(self) -> Bool { @tick is not none }
