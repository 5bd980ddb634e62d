// The show that most scenes start from.
import calls { Edit, ExportCall, Seen }
import tasks
import test_tabs { BrowserTab }
import time
import server/scenarios { TestClient, move_clock, wait }
import ../share/calling { Prompt }
import ../share/episode { ShowDetails }
import ../share/handover
import ../share/preview { Preview }
import ../share/reshuffle { Change, Revision, Step }
import ../share/running_order { Segment, SegmentDetails, Title }
import ../share/spans { Minutes, minute_of }
import ../share/stage_jobs { Job, JobDetails }
import ./account { signed_in }
import ./areas
import ./jobs
import ./people { invited }
import ./presses
import ./segments
import ./shows { Board }

pub data Sample {
  id: Text,
  producer: TestClient,
  manager: TestClient,
  sam: TestClient,
  jo: TestClient,
}

// A scene starts on Monday, March 1, 2027.
pub fn morning_of(date: Str) -> ShowDetails {
  ShowDetails {
    title: "Daybreak",
    date: time.Date.parse(date) else never,
    crew_call: time.TimeOfDay.of(6, 30, 0) else never,
    on_air: time.TimeOfDay.of(7, 0, 0) else never,
  }
}

pub fn timed(title: Title, date: Str, crew_call: Str, on_air: Str) -> ShowDetails {
  ShowDetails {
    title,
    date: time.Date.parse(date) else never,
    crew_call: time.TimeOfDay.parse(crew_call) else never,
    on_air: time.TimeOfDay.parse(on_air) else never,
  }
}

// The studio and its crew, with a show that has no segments yet.
pub fn empty_show(details: ShowDetails) -> Sample {
  producer = signed_in("producer")
  for name in ["Sofa", "Kitchen", "Stage"] { _ = producer.send(Server.areas.add(name)) }
  id = producer.send(Server.shows.create(details))
  ((manager, _), (sam, _), (jo, _)) =
    (invited("Fran", :floor_manager), invited("Sam"), invited("Jo"))
  Sample { id, producer, manager, sam, jo }
}

// It holds the studio from 06:00 to 08:00 on 1 March, which the clock is put back to be ahead of.
pub fn early_show() -> Sample {
  move_clock(-24h)
  sample = empty_show(timed("Early", "2027-03-01", "06:00", "07:00"))
  sample.add_segment("Pancakes", 60, "Kitchen")
  sample
}

// Tuesday's show. The kitchen is free from 07:08 to 07:18, and the stage from 07:12 to 07:25.
pub fn sample_show() -> Sample {
  sample = empty_show(morning_of("2027-03-02"))
  (sam_id, jo_id) = (sample.id_of("Sam"), sample.id_of("Jo"))
  sample.add_segment("Pancakes", 8, "Kitchen")
  sample.add_segment("Yoga", 4, "Stage")
  sample.add_segment("Papers", 6, "Sofa")
  sample.add_segment("Curry", 7, "Kitchen")
  sample.add_segment("Band", 5, "Stage")
  sample.add_job("Band", "Tune the drums", 5, sam_id)
  sample.add_job("Curry", "Clear the hob", 4, sam_id)
  sample.add_job("Curry", "Lay out spices", 5, jo_id)
  sample
}

// It's on 1 March, from 07:00 to 07:35, and the clock is put back to just before its crew call.
pub fn daybreak() -> Sample {
  set_clock("05:50")
  sample = empty_show(timed("Daybreak", "2027-03-01", "06:00", "07:00"))
  _ = sample.producer.send(Server.areas.add("Desk"))
  sample.add_segment("Puppies", 5, "Sofa")
  sample.add_segment("Pancakes", 10, "Kitchen")
  sample.add_segment("Chat", 10, "Sofa")
  sample.add_segment("Curry", 10, "Kitchen")
  sample.add_segment("Weather", 5, "Desk")
  sample.producer.send(sample.publishing("Puppies", :drop))
  sample.add_job("Curry", "Clear the hob", 6, sample.id_of("Sam"))
  sample.add_job("Curry", "Big pans", 3, sample.id_of("Sam"))
  sample.add_job("Chat", "Mugs", 4, sample.id_of("Jo"))
  sample
}

// Another Daybreak, from 07:00 to 07:30, with a third stagehand and a job on standby. The kitchen
// is free from 07:10 to 07:20, and the desk from 07:05 to 07:25.
pub fn three_hander(has_standby: Bool = true) -> Sample {
  set_clock("05:50")
  sample = empty_show(timed("Daybreak", "2027-03-01", "06:00", "07:00"))
  (sam_id, (_, priya_id)) = (sample.id_of("Sam"), invited("Priya"))
  _ = sample.producer.send(Server.areas.add("Desk"))
  sample.add_segment("Headlines", 5, "Desk")
  sample.add_segment("Pancakes", 5, "Kitchen")
  sample.add_segment("Chat", 10, "Sofa")
  sample.add_segment("Curry", 5, "Kitchen")
  sample.add_segment("Weather", 5, "Desk")
  sample.add_job("Curry", "Clear the hob", 6, sam_id)
  sample.add_job("Curry", "Big pans", 3, sam_id)
  if has_standby {
    sample.add_segment("Puppies", 5, "Sofa")
    sample.producer.send(sample.publishing("Puppies", :drop))
    sample.add_job("Puppies", "Pen", 4, sam_id)
  }

  sample.add_job("Weather", "Weather map", 8, sample.id_of("Jo"))
  sample.add_job("Chat", "Mugs", 4, priya_id)
  sample
}

// Its crew are called for the minute at which Daybreak is planned to end.
pub fn late_show(after: Sample) -> Sample {
  late = after.another(timed("Late", "2027-03-01", "07:35", "08:00"))
  late.add_segment("Waffles", 10, "Kitchen")
  late.add_job("Waffles", "Irons", 5, late.id_of("Sam"))
  late
}

// Goes to a time on 1 March.
pub fn set_clock(hour_and_minute: Str) {
  move_clock((time.parse("2027-03-01T{hour_and_minute}:00Z") else never) - Clock.now())
}

// The same, and then gives the open pages time to notice.
pub fn wait_until(hour_and_minute: Str) {
  set_clock(hour_and_minute)
  wait(6s)
}

pub fn Sample.board(self) -> Board { @producer.send(Server.shows.board(@id)) }

pub fn Sample.id_of(self, name: Str) -> Text { people.id_of(@producer, name) }

// The same crew, at another show.
pub fn Sample.another(self, details: ShowDetails) -> Sample {
  Sample { ..copy self, id: @producer.send(Server.shows.create(details)) }
}

pub fn Sample.reschedule(self, details: ShowDetails) {
  _ = @producer.send(Server.shows.update(@id, Edit.of(@board().show.details, details)))
}

pub fn Sample.open(self, person: TestClient, query: Str = "") -> BrowserTab {
  person.open_tab("/shows/{@id}{query}")
}

pub fn Sample.titles(self) -> List<Text> { @board().show.segments.map(it => Text(it.title)) }

pub fn Sample.area_id(self, name: Str) -> Text? {
  @board().areas.first_where(area => area.name == name)?.id
}

pub fn Sample.add_segment(self, title: Title, minutes: Minutes, area: Str) {
  details = SegmentDetails { title, minutes, area_id: @area_id(area) }
  _ = @producer.send(Server.segments.add(@id, details))
}

pub fn Sample.segment(self, title: Str) -> Segment {
  copy (@board().show.segments.first_where(it => it.title == title) else panic("no such segment"))
}

pub fn Sample.job(self, title: Str) -> Job {
  copy (@board().jobs.first_where(it => it.details.title == title) else panic("no such job"))
}

pub fn Sample.add_job(self, segment: Str, title: Title, minutes: Minutes, stagehand_id: Str) {
  details = JobDetails { title, minutes, stagehand_id }
  _ = @manager.send(Server.jobs.add(@id, @segment(segment).id, details))
}

pub fn Sample.ticking(self, title: Str, is_done: Bool) -> ExportCall<()> {
  job = @job(title)
  Server.jobs.set_done(job.id, @id, Seen.of(@board().show.briefing_for(job)), is_done)
}

pub fn Sample.retiming(self, title: Str, minutes: Minutes) -> ExportCall<JobDetails> {
  job = @job(title)
  Server.jobs.update(@id, job.id, Edit.of(job.details, JobDetails { ..job.details, minutes }))
}

pub fn Sample.retitle(self, title: Str, to: Title) {
  job = @job(title)
  change = Edit.of(job.details, JobDetails { ..job.details, title: to })
  _ = @manager.send(Server.jobs.update(@id, job.id, change))
}

// The call that the dialog makes, with the jobs as it would show them now.
pub fn Sample.handing_over(self, giver_id: Str, taker_id: Str) -> ExportCall<()> {
  seen = handover.jobs_to_move(@board().jobs, giver_id)
  Server.jobs.hand_over(@id, giver_id, taker_id, Seen.of(seen))
}

pub fn Sample.jobs_of(self, name: Str) -> List<Text> {
  id = @id_of(name)
  @board().jobs.filter(it => it.details.stagehand_id == id).map(it => Text(it.details.title))
}

// The call that publishes one change, with its preview as the producer would see that now.
pub fn Sample.publishing(self, title: Str, step: Step) -> ExportCall<()> {
  @publishing_all([Change { segment_id: @segment(title).id, step }])
}

pub fn Sample.publishing_all(self, changes: List<Change>) -> ExportCall<()> {
  board = @board()
  minute = (Clock.now() - board.show.details.date.start_of_day()).ms().floor_div(60_000)
  seen = Preview(board.show, reshuffle.apply(board.show, changes), board.jobs, minute)
  Server.segments.publish(@id, changes, minute, Seen.of(seen))
}

pub fn Sample.revising(self, title: Str, to: SegmentDetails) -> ExportCall<()> {
  @publishing(title, :revise(Revision { from: @segment(title).details(), to }))
}

pub fn Sample.move_to_area(self, title: Str, area: Str) {
  details = SegmentDetails { ..@segment(title).details(), area_id: @area_id(area) }
  @producer.send(@revising(title, details))
}

pub fn Sample.deleting(self, title: Str) -> ExportCall<()> {
  segment = @segment(title)
  job_count = @board().jobs.count(job => job.segment_id == segment.id)
  Server.segments.delete(@id, Seen.of(segments.Deletion { segment, job_count }))
}

// The call that the button makes now, on a device whose clock says that time.
pub fn Sample.pressing(self, hour_and_minute: Str) -> ExportCall<()> {
  minute = minute_of(time.TimeOfDay.parse(hour_and_minute) else never)
  Server.presses.press(@id, Seen.of(Prompt(@board().show)), minute)
}

pub fn Sample.press_at(self, times: [Str]) {
  for it in times { @manager.send(@pressing(it)) }
}

pub fn Sample.taking_back(self) -> ExportCall<()> {
  Server.presses.take_back(@id, Seen.of(@board().show.calling.turn))
}

pub fn Sample.presses(self) -> List<Text> { @board().show.calling.presses.map(spans.clock) }

pub fn deleting_show(board: Board) -> ExportCall<()> {
  Server.shows.delete(board.id, Seen.of(shows.Deletion {
    show: board.show,
    job_count: board.jobs.size,
  }))
}

// Makes the calls at once, and returns whether each was accepted. A save takes some milliseconds,
// so each call is also tried starting in the middle of the others, and after them.
pub fn race(calls: [(TestClient, ExportCall<()>)]) -> List<Bool> {
  delays = calls.map(_ => each(0ms, 2ms, 1s))
  statuses = simulate(only: [], () => tasks.map_index(calls.size, i => {
    wait(delays[i])
    calls[i].0.post_call(calls[i].1).status()
  }))

  expect statuses.all(status => status < 500)

  // Whoever has a second's start on the rest is never the one to be refused.
  expect every i in 0..calls.size {
    statuses[i] == 200 or delays[i] == 1s or delays.count(it => it < 1s) > 1
  }

  statuses.map(status => status == 200)
}
