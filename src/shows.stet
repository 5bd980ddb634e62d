// Making shows, listing them and reading one.
import calls { Edit, Seen }
import fields
import time
import server/backend { Now, Tx, User }
import ../share/reshuffle { ChangeId }
import ../share/show { Calling, Show, ShowDetails, upcoming_count }
import ../share/stage_jobs { Job, Stagehand }
import ../share/studio { Area }
import ./account
import ./state { Crew, OnAir, Overlap, SavedShow, State }

// All that the page needs to work out a show's windows and job lists. `stagehands` has those who
// have jobs in it, and `overlaps` the shows that an earlier release let share its minutes.
// `published_changes` tells a producer's page whether a Publish that got no reply was saved.
pub data Board {
  id: Text,
  show: Show,
  jobs: List<Job>,
  areas: List<Area>,
  stagehands: List<Stagehand>,
  overlaps: List<Overlap>,
  other_on_air: OnAir?,
  published_changes: List<ChangeId>,
}

export query board(user: User, db: State, id: Text) -> Board {
  claim if succeeds {
    db.saved_show(id) is some(saved)
      and result.show.details == saved.details
      and result.show.segments == saved.segments
      and result.show.calling == saved.calling
      and result.published_changes == saved.published_changes
      and result.jobs == db.saved_jobs(id)
  }

  // Its page is told whenever another show is on air.
  claim every other_id: Text {
    if succeeds and other_id != id and db.is_on_air(other_id) { result.other_on_air is not none }
  }

  board_of(db, state.viewer(user), id)
}

fn board_of(db: State, crew: Crew, id: Str) -> Board {
  jobs = db.jobs_of(crew, id)
  var stagehands = List<Stagehand>()
  for user_id in Set.of(jobs.map(job => job.details.stagehand_id)) {
    stagehands.push(Stagehand { id: user_id, name: account.name_of(db, user_id) })
  }

  stagehands.sort_by(it => it.name[..])
  saved = db.show(crew, id)
  Board {
    id,
    show: saved.shown(),
    jobs,
    areas: db.all_areas(crew),
    stagehands,
    overlaps: db.overlaps_of(crew, id),
    other_on_air: db.other_on_air(crew, id),
    published_changes: saved.published_changes,
  }
}

// The next shows for each day that it could be at the studio. The page knows which day it is.
export query upcoming(user: User, db: State, now: Now) -> List<Board> {
  crew = state.viewer(user)
  days = [earliest_today(now), time.date(now), time.date(now + 14h)]
  var boards = List<Board>()
  for id in Set.of(days.flat_map(day => db.show_ids_from(crew, day, upcoming_count))) {
    boards.push(board_of(db, crew, id))
  }

  boards
}

pub data ListedShow { id: Text, date: time.Date, title: Text, segments: Int, minutes: Int }

pub ListedShow is fields.Fields

export query list(user: User, db: State) -> List<ListedShow> {
  db.all_shows(state.viewer(user)).map(((id, saved)) => {
    order = saved.shown().running_order()
    ListedShow {
      id,
      date: saved.details.date,
      title: saved.details.title,
      segments: order.segments.size,
      minutes: order.broadcast().minutes(),
    }
  })
}

export mutation create(edit db: State, edit tx: Tx, details: ShowDetails) -> Text {
  _ = state.permit(tx, :order_show)
  check_not_past(details.date, tx.now)
  id = tx.new_id()
  db.add_show(id, SavedShow { details })
  id
}

// This copies the running order, and no presses. The jobs are the floor manager's, who can
// `jobs.repeat` them.
export mutation copy_to(
  edit db: State,
  edit tx: Tx,
  original_id: Text,
  details: ShowDetails,
) -> Text {
  original = db.show(state.permit(tx, :order_show), original_id)
  check_not_past(details.date, tx.now)
  id = tx.new_id()
  db.add_show(id, SavedShow {
    details,
    segments: original.segments,
    copy_of: original_id,
    calling: Calling {},
    published_changes: [],
  })

  id
}

export mutation update(
  edit db: State,
  edit tx: Tx,
  id: Text,
  change: Edit<ShowDetails>,
) -> ShowDetails {
  show = db.show(state.permit(tx, :order_show), id)
  details = change.over(show.details)
  if details.date != show.details.date { check_not_past(details.date, tx.now) }
  db.put_show(id, SavedShow { ..show, details, first_day: show.day_of_undated_ticks() })
  details
}

pub data Deletion { show: Show, job_count: Int }

export mutation delete(edit db: State, edit tx: Tx, id: Text, seen: Seen<Deletion>) {
  crew = state.permit(tx, :order_show)
  show = db.show(crew, id).shown()
  seen.check_unchanged(Deletion { show, job_count: db.jobs_of(crew, id).size })
  db.remove_show(id)
}

// The server doesn't know the studio's time zone, so it goes by the last place where a day ends.
fn earliest_today(now: Moment) -> time.Date { time.date(now - 12h) }

fn check_not_past(date: time.Date, now: Moment) {
  if date < earliest_today(now) {
    fail calls.invalid("That day has already passed.", field: "date")
  }
}
