// A show with its plan worked out, which is what each of its tabs draws.
import ../../share/cues
import ../../share/plan { Setup }
import ../../share/running_order { RunningOrder, Segment }
import ../../share/show { Show }
import ../../share/spans { ClockMinute, Span }
import ../../share/stage_jobs { Job }
import ../../share/studio { Area, off_set }
import ../../src/shows { Board }
import ./roster { Roster }
import ./wall_clock

// `known_roster` is none for the first screen's cards, which don't ask who can take a job.
pub data Morning { board: Board, order: RunningOrder, setups: List<Setup>, known_roster: Roster? }

pub fn Morning.new(board: Board, order: RunningOrder, known_roster: Roster?) -> Morning {
  Morning { board, order, setups: plan.setups(order, board.jobs), known_roster }
}

// Keep this in a live value of its own, so that the clock only replans a show that's overrunning.
pub fn order_now(show: Show) -> RunningOrder {
  show.order_at(wall_clock.minute_on(show.details.date))
}

pub fn Morning.area(self, segment: Segment) -> Area {
  @board.areas.first_where(area => segment.area_id == area.id) else off_set
}

pub fn Morning.has_started(self, segment: Segment) -> Bool {
  @order.segments.find_where(it => it.id == segment.id) is some(at) and at < @order.presses.size
}

// This is none until the segment has finished, and in a show that nobody calls.
pub fn Morning.real_airtime(self, segment: Segment) -> Span? {
  finished = @setups[..max(0, @order.presses.size - 1)]
  finished.first_where(it => it.segment.id == segment.id)?.airtime
}

pub fn Morning.name_of(self, stagehand_id: Str) -> Text {
  @board.stagehands.first_where(it => it.id == stagehand_id)?.name
    else panic("a board names everyone who has a job")
}

pub fn Morning.roster(self) -> read Roster {
  @known_roster else panic("a show's own screen has the roster")
}

// Whether the person who has this job is no longer a stagehand.
pub fn Morning.has_lost_stagehand(self, job: Job) -> Bool {
  not @roster().has(job.details.stagehand_id)
}

// ## The present
// These read the clock, so whatever uses them is worked out again every few seconds.

pub fn Morning.device_minute(self) -> ClockMinute { wall_clock.minute_on(@board.show.details.date) }

pub fn Morning.minute_now(self) -> Int { cues.present(@order, @device_minute()) }

pub fn Morning.is_under_way(self) -> Bool { cues.is_under_way(@order, @device_minute()) }

pub fn Morning.on_camera(self) -> Setup? { cues.on_camera(@order, @setups, @device_minute()) }
