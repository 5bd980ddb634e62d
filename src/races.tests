// Four people work on one show at once. Each looks at the board and then acts on what they saw,
// which the others may have changed by then.
import calls { Edit, Seen }
import concurrency_check { Call, Timing }
import tasks
import server/scenarios { TestClient }
import ../share/calling { Prompt }
import ../share/handover
import ../share/preview { Preview }
import ../share/reshuffle { Change }
import ../share/running_order { Segment }
import ../share/show { Show }
import ../share/stage_jobs { Briefing, Job, JobDetails, Tick }
import ./helpers/sample { deleting_show }
import ./helpers/sample_shows { tuesday_show }
import ./jobs
import ./main { play }
import ./people { invited }
import ./presses
import ./segments
import ./shows { Board }

// An action is about the curry's segment, or about its first job.
type HandAction = tick | untick
type ManagerAction = lengthen | give_away | delete_job | add_job | put_ahead | hand_over

type ProducerAction =
  | drop
  | put_back
  | move_up
  | move_to_end
  | delete_segment
  | delete_show
  | press
  | back

type Action = hand(HandAction) | manager(ManagerAction) | producer(ProducerAction)

type Request = look | act(Action, seen: Board)
type Answer = saw(Board?) | saved(new_id: Text) | refused

type Few<T> = List<T> where 2 <= it.size <= 4

test "whatever four people do at once, it's as if they'd taken turns" (
  ticks: Few<HandAction>,
  plans: Few<ManagerAction>,
  orders: Few<ProducerAction>,
  rival_orders: Few<ProducerAction>,
  is_on_air: Bool,
) with scenarios {
  set_time_limit(5m)
  play(() => {
    (show, (rival, _)) = (tuesday_show(), invited("Pat", :producer))
    if is_on_air { show.press_at(["07:00"]) }
    first = show.board()
    callers: List<(TestClient, List<Action>)> = [
      (copy show.sam, ticks.map(it => Action.hand(it))),
      (copy show.manager, plans.map(it => Action.manager(it))),
      (copy show.producer, orders.map(it => Action.producer(it))),
      (rival, rival_orders.map(it => Action.producer(it))),
    ]
    var records = tasks.map_index(4, i => work(callers[i].0, first, callers[i].1))
    records.push([make(show.producer, first, :look)])
    history = concurrency_check.merge(records)
    expect history.all(call => call.result is not none)
    start: Board? = comparable(first)
    expect concurrency_check.find_violation(
      start,
      history,
      (edit board, call) => fits(edit board, first, call),
    ) is none
  })
}

fn work(client: TestClient, first: Board, actions: [Action]) -> List<Call<Request, Answer>> {
  var made = List<Call<Request, Answer>>()
  for action in actions {
    looked = make(client, first, :look)
    made.push(looked)
    if looked.result is some(:saw(some(seen))) {
      made.push(make(client, first, :act(action, seen)))
    }
  }

  made
}

fn make(client: TestClient, first: Board, request: Request) -> Call<Request, Answer> {
  pace = Timing { gaps: [0s, 0s, 1ms, 4ms, 15ms, 60ms] }
  concurrency_check.call(request, pace, it => {
    answer(client, first, it) catch e {
      expect e.status is some(status) and status < 500
      if it is :look { Answer.saw(none) } else { :refused }
    }
  })
}

// What an action is aimed at, as its sender saw it. If it had already gone, they go by `first`.
data Target { curry: Segment, job: Job, other_job: Job }

fn Target.new(first: Board, seen: Board) -> Target {
  (curry, job, other_job) = (first.show.segments[3], first.jobs[1], first.jobs[2])
  Target {
    curry: seen.show.segments.first_where(it => it.id == curry.id) else curry,
    job: seen.jobs.first_where(it => it.id == job.id) else job,
    other_job,
  }
}

fn Target.edited(self, action: ManagerAction) -> JobDetails {
  if action is :give_away {
    JobDetails { ..@job.details, stagehand_id: @other_job.details.stagehand_id }
  } else {
    JobDetails { ..@job.details, minutes: @job.details.minutes + 1 }
  }
}

fn Target.changes(self, first: Board, action: ProducerAction) -> List<Change> {
  step: reshuffle.Step = match action {
    :drop => :drop
    :put_back => :put_back
    :move_up => :move_before(first.show.segments[1].id)
    else => :move_after(first.show.segments[4].id)
  }

  [Change { segment_id: @curry.id, step }]
}

// Whoever has the target's job hands over to the other stagehand.
fn giver_and_taker(first: Board, seen: Board) -> (Text, Text) {
  (sam_id, jo_id) = (first.jobs[1].details.stagehand_id, first.jobs[2].details.stagehand_id)
  if Target(first, seen).job.details.stagehand_id == sam_id {
    (sam_id, jo_id)
  } else {
    (jo_id, sam_id)
  }
}

fn preview_of(board: Board, changes: [Change]) -> Preview {
  Preview(board.show, reshuffle.apply(board.show, changes), board.jobs, 0)
}

fn briefing(first: Board, seen: Board) -> Briefing {
  job = Target(first, seen).job
  show = if seen.jobs.has(job) { seen.show } else { first.show }
  show.briefing_for(job)
}

fn deletion(board: Board, segment: Segment) -> segments.Deletion {
  segments.Deletion { segment, job_count: board.jobs.count(it => it.segment_id == segment.id) }
}

fn answer(client: TestClient, first: Board, request: Request) -> Answer {
  :act(action, seen) =
    request else return :saw(comparable(client.send(Server.shows.board(first.id))))
  (id, target) = (first.id, Target(first, seen))
  Target { curry, job, other_job } = target
  match action {
    :hand(it) =>
      client.send(Server.jobs.set_done(job.id, id, Seen.of(briefing(first, seen)), it is :tick))
    :manager(:add_job) =>
      return :saved(client.send(Server.jobs.add(id, curry.id, other_job.details)))
    :manager(:delete_job) => client.send(Server.jobs.delete(id, job.id, Seen.of(job.details)))
    :manager(:put_ahead) => client.send(Server.jobs.put_ahead(id, other_job.id, job.id))
    :manager(:hand_over) => {
      (giver_id, taker_id) = giver_and_taker(first, seen)
      moving = handover.jobs_to_move(seen.jobs, giver_id)
      client.send(Server.jobs.hand_over(id, giver_id, taker_id, Seen.of(moving)))
    }
    :manager(it) =>
      _ = client.send(Server.jobs.update(id, job.id, Edit.of(job.details, target.edited(it))))
    :producer(:delete_segment) =>
      client.send(Server.segments.delete(id, Seen.of(deletion(seen, curry))))
    :producer(:delete_show) => client.send(deleting_show(seen))
    :producer(:press) => client.send(Server.presses.press(id, Seen.of(Prompt(seen.show)), 420))
    :producer(:back) => client.send(Server.presses.take_back(id, Seen.of(seen.show.calling.turn)))
    :producer(it) => {
      changes = target.changes(first, it)
      client.send(Server.segments.publish(id, changes, 0, Seen.of(preview_of(seen, changes))))
    }
  }

  :saved("")
}

// The model doesn't follow the clock, or the list of names.
fn comparable(take board: Board) -> Board {
  for edit job in board.jobs {
    if edit job.tick is some(tick) { tick.at = Moment.epoch() }
  }

  Board { ..board, stagehands: [] }
}

// ## The model
// It's one board, which takes one call at a time.

fn fits(edit model: Board?, first: Board, call: Call<Request, Answer>) -> Bool {
  :act(action, seen) = call.request else return call.result == :saw(model)
  var board = model else return call.result == :refused
  new_id = if call.result is some(:saved(id)) { id } else { "" }
  is_accepted = match action {
    :hand(it) => take_tick(edit board, first, seen, it)
    :manager(:hand_over) => take_handover(edit board, first, seen)
    :manager(it) => take_plan(edit board, Target(first, seen), it, new_id)
    :producer(it) => take_order(edit board, first, seen, it)
  }

  if is_accepted {
    model = if action == :producer(:delete_show) { none } else { board }
  }

  is_accepted == (call.result != :refused)
}

fn take_tick(edit board: Board, first: Board, seen: Board, action: HandAction) -> Bool {
  read_job = Target(first, seen).job
  at = board.jobs.find_where(it => it.id == read_job.id) else return false
  tick = Tick {
    at: Moment.epoch(),
    day: first.show.details.date,
    placing: briefing(first, seen).placing,
  }

  board.jobs[at].tick = if action is :tick { tick } else { none }
  is_theirs = read_job.details.stagehand_id == first.jobs[1].details.stagehand_id
  is_theirs and board.jobs[at].details == read_job.details
}

fn take_plan(edit board: Board, target: Target, action: ManagerAction, new_id: Str) -> Bool {
  if action is :add_job {
    board.jobs.push(Job { ..target.other_job, id: new_id })
    return board.show.segments.any(it => it.id == target.curry.id)
  }

  at = board.jobs.find_where(it => it.id == target.job.id) else return false
  if action is :put_ahead {
    other_at = board.jobs.find_where(it => it.id == target.other_job.id) else return false
    if at < other_at { board.jobs.insert(at, board.jobs.remove(other_at)) }
    return true
  }

  if board.jobs[at].is_done() or board.jobs[at].details != target.job.details { return false }
  if action is :delete_job {
    _ = board.jobs.remove(at)
  } else {
    board.jobs[at].details = target.edited(action)
  }

  true
}

fn take_handover(edit board: Board, first: Board, seen: Board) -> Bool {
  (giver_id, taker_id) = giver_and_taker(first, seen)
  shown = seen.jobs.filter(it => it.details.stagehand_id == giver_id and it.tick is none)
  var moved = 0
  for edit job in board.jobs {
    if job.details.stagehand_id != giver_id or job.tick is not none { continue }
    if not shown.has(job) { return false }
    job.details.stagehand_id = taker_id
    moved += 1
  }

  moved == shown.size
}

fn take_order(edit board: Board, first: Board, seen: Board, action: ProducerAction) -> Bool {
  target = Target(first, seen)
  has_finished_work = board.jobs.any(it => it.is_done())
  pressed = board.show.calling.presses.size
  is_in_turn = board.show.calling.turn == seen.show.calling.turn
  match action {
    :press => {
      (ids, seen_ids) = (aired_ids(board.show), aired_ids(seen.show))
      if pressed == 0 {
        board.show.calling.planned_end =
          420 + board.show.segments.filter(it => not it.is_standby).sum(it => it.minutes)
      }

      board.show.calling.presses = List.filled(pressed + 1, 420)
      board.show.calling.turn += 1
      is_in_turn and pressed <= ids.size and ids.get(pressed) == seen_ids.get(pressed)
    }
    :back => {
      if pressed == 0 { return false }
      board.show.calling.presses = List.filled(pressed - 1, 420)
      board.show.calling.turn += 1
      is_in_turn
    }
    :delete_show => board.show == seen.show
      and board.jobs.size == seen.jobs.size
      and not has_finished_work
      and pressed == 0
    :delete_segment => {
      at = board.show.segments.find_where(it => it.id == target.curry.id) else return true
      is_as_seen = deletion(board, board.show.segments[at]) == deletion(seen, target.curry)
      _ = board.show.segments.remove(at)
      board.jobs.retain(it => it.segment_id != target.curry.id)
      is_as_seen and target.curry.is_standby and not has_finished_work
    }
    else => {
      changes = target.changes(first, action)
      is_as_seen = preview_of(board, changes) == preview_of(seen, changes)
      was = aired_ids(board.show)
      board.show = reshuffle.apply(board.show, changes)
      now = aired_ids(board.show)
      is_as_seen and was[..min(pressed, was.size)] == now[..min(pressed, now.size)]
    }
  }
}

fn aired_ids(show: Show) -> List<Text> {
  show.segments.filter(it => not it.is_standby).map(it => it.id)
}
