// A show on a running server, with its crew signed in. sample_shows.tests makes them.
import calls { Edit, ExportCall, Seen }
import test_tabs { BrowserTab }
import time
import server/scenarios { TestClient }
import ../../share/calling { Prompt }
import ../../share/handover
import ../../share/preview { Preview }
import ../../share/reshuffle { Change, Revision, Step }
import ../../share/running_order { Segment, SegmentDetails, Title }
import ../../share/show { ShowDetails }
import ../../share/spans { Minutes, minute_of }
import ../../share/stage_jobs { Job, JobDetails }
import ../jobs
import ../people
import ../presses
import ../segments
import ../shows { Board }

pub data Sample {
  id: Text,
  producer: TestClient,
  manager: TestClient,
  sam: TestClient,
  jo: TestClient,
}

// ## Reading it

pub fn Sample.open(self, person: TestClient, query: Str = "") -> BrowserTab {
  person.open_tab("/shows/{@id}{query}")
}

pub fn Sample.board(self) -> Board { @producer.send(Server.shows.board(@id)) }

pub fn Sample.id_of(self, name: Str) -> Text { people.id_of(@producer, name) }

// This is none for a name that no area has, such as "Off set".
pub fn Sample.area_id(self, name: Str) -> Text? {
  @board().areas.first_where(area => area.name == name)?.id
}

pub fn Sample.segment(self, title: Str) -> Segment {
  copy (@board().show.segments.first_where(it => it.title == title) else panic("no such segment"))
}

pub fn Sample.job(self, title: Str) -> Job {
  copy (@board().jobs.first_where(it => it.details.title == title) else panic("no such job"))
}

pub fn Sample.titles(self) -> List<Text> { @board().show.segments.map(it => Text(it.title)) }

pub fn Sample.jobs_of(self, name: Str) -> List<Text> {
  id = @id_of(name)
  @board().jobs.filter(it => it.details.stagehand_id == id).map(it => Text(it.details.title))
}

pub fn Sample.presses(self) -> List<Text> { @board().show.calling.presses.map(spans.clock) }

// ## Calls, for a test to send as anyone, or late

// The call that publishes one change, with its preview as the producer would see that now.
pub fn Sample.publishing(self, title: Str, step: Step) -> ExportCall<()> {
  @publishing_all([Change { segment_id: @segment(title).id, step }])
}

pub fn Sample.publishing_all(self, changes: List<Change>) -> ExportCall<()> {
  board = @board()
  minute = (Clock.now() - board.show.details.date.start_of_day()).ms().floor_div(60_000)
  seen = Preview(board.show, reshuffle.apply(board.show, changes), board.jobs, minute)
  Server.segments.publish(@id, changes, minute, Seen.of(seen))
}

pub fn Sample.revising(self, title: Str, to: SegmentDetails) -> ExportCall<()> {
  @publishing(title, :revise(Revision { from: @segment(title).details(), to }))
}

pub fn Sample.deleting(self, title: Str) -> ExportCall<()> {
  segment = @segment(title)
  job_count = @board().jobs.count(job => job.segment_id == segment.id)
  Server.segments.delete(@id, Seen.of(segments.Deletion { segment, job_count }))
}

pub fn deleting_show(board: Board) -> ExportCall<()> {
  Server.shows.delete(board.id, Seen.of(shows.Deletion {
    show: board.show,
    job_count: board.jobs.size,
  }))
}

pub fn Sample.ticking(self, title: Str, is_done: Bool) -> ExportCall<()> {
  job = @job(title)
  Server.jobs.set_done(job.id, @id, Seen.of(@board().show.briefing_for(job)), is_done)
}

pub fn Sample.editing_job(self, title: Str, change: fn(edit JobDetails)) -> ExportCall<JobDetails> {
  job = @job(title)
  var details = copy job.details
  change(edit details)
  Server.jobs.update(@id, job.id, Edit.of(job.details, details))
}

// The call that the dialog makes, with the jobs as it would show them now.
pub fn Sample.handing_over(self, giver_id: Str, taker_id: Str) -> ExportCall<()> {
  seen = handover.jobs_to_move(@board().jobs, giver_id)
  Server.jobs.hand_over(@id, giver_id, taker_id, Seen.of(seen))
}

// The call that the button makes now, on a device whose clock says that time.
pub fn Sample.pressing(self, hour_and_minute: Str) -> ExportCall<()> {
  minute = minute_of(time.TimeOfDay.parse(hour_and_minute) else never)
  Server.presses.press(@id, Seen.of(Prompt(@board().show)), minute)
}

pub fn Sample.taking_back(self) -> ExportCall<()> {
  Server.presses.take_back(@id, Seen.of(@board().show.calling.turn))
}

// ## Changes, made at once by whoever's job they are

// The same crew, at another show.
pub fn Sample.another(self, details: ShowDetails) -> Sample {
  Sample { ..copy self, id: @producer.send(Server.shows.create(details)) }
}

pub fn Sample.reschedule(self, details: ShowDetails) {
  _ = @producer.send(Server.shows.update(@id, Edit.of(@board().show.details, details)))
}

pub fn Sample.add_segment(self, title: Title, minutes: Minutes, area: Str) {
  details = SegmentDetails { title, minutes, area_id: @area_id(area) }
  _ = @producer.send(Server.segments.add(@id, details))
}

pub fn Sample.move_to_area(self, title: Str, area: Str) {
  details = SegmentDetails { ..@segment(title).details(), area_id: @area_id(area) }
  @producer.send(@revising(title, details))
}

pub fn Sample.add_job(self, segment: Str, title: Title, minutes: Minutes, stagehand_id: Str) {
  details = JobDetails { title, minutes, stagehand_id }
  _ = @manager.send(Server.jobs.add(@id, @segment(segment).id, details))
}

pub fn Sample.edit_job(self, title: Str, change: fn(edit JobDetails)) {
  _ = @manager.send(@editing_job(title, change))
}

pub fn Sample.press_at(self, times: [Str]) {
  for it in times { @manager.send(@pressing(it)) }
}
