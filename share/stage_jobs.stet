// The jobs that set an area up for a segment.
import ./running_order { Title }
import ./spans { Minutes }

pub data Stagehand { key id: Text, name: Text }

pub data JobDetails { title: Title, minutes: Minutes, stagehand_id: Text }

pub data Tick { at: Moment }

pub data Job { key id: Text, segment_id: Text, details: JobDetails, tick: Tick? = none }

pub fn Job.is_done(self) -> Bool { @tick is not none }
