// What the server saves, and the rules that every change has to follow.
part access
part edits
part invitations
part job_rules
part overlap_specs
part overlaps
part references
part saved_rows
part show_rules

import calls
import error
import time
import zone
import server/backend { User }
import server/members
import server/saved_state { Tx }
import server/store
import ../share/calling
import ../share/reshuffle { ChangeId }
import ../share/roles { Role }
import ../share/running_order { Segment }
import ../share/show { Calling, Show, ShowDetails }
import ../share/spans { Span, minute_of, minutes_per_day }
import ../share/stage_jobs { Job, JobDetails, Placing, Tick }
import ../share/studio { AreaName }

pub type UserName = Text
  where not it.is_blank() and it.char_count() <= 100, "Enter a name of up to 100 characters."

pub data SavedArea { name: AreaName, hue: Int }

// A copy's segments keep their ids, which is how the original's jobs can find them later.
pub data SavedShow {
  details: ShowDetails,
  segments: List<Segment> = [],
  copy_of: Text? = none,
  first_day: time.Date? = none,
  calling: Calling = Calling {},
  published_changes: List<ChangeId> = [],
}

// A tick that was saved before ticks had days counts for the day that its show was on at that
// upgrade. Only its stagehand may change a tick, so the show keeps the day instead: `shows.update`
// saves it as `first_day` before it can move the show.
pub fn SavedShow.day_of_undated_ticks(self) -> time.Date { @first_day else @details.date }

pub fn SavedShow.shown(self) -> Show {
  Show { details: @details, segments: @segments, calling: @calling }
}

pub fn SavedShow.has_segment(self, id: Str) -> Bool { @segments.any(segment => segment.id == id) }

pub data SavedTick { at: Moment, day: time.Date? = none, placing: Placing = Placing {} }

// A job has no time of its own, so a reshuffle has no reason to touch it. A setup's jobs are done
// in the order of their `sort_key`s.
pub data SavedJob { segment_id: Text, details: JobDetails, sort_key: Text, tick: SavedTick? = none }

// `sender_id` is whoever sent it last. It has ended if they've been disabled or demoted since.
pub data SavedInvitation { sender_id: Text, has_ended: Bool = false }

// `start` is a show's day, and the minute at which it goes on air. `day` has the number of
// each day on which it holds the studio. `on_air` has just the show that's being called, if any.
pub data ShowIndexes {
  start: store.Index<(time.Date, Int)>,
  day: store.Index<Int>,
  area: store.Index<Text>,
  on_air: store.Index<Int>,
}

const on_air_key = 1

pub ShowIndexes is store.Indexes<Text, SavedShow> {
  fn add_keys(edit self, _id: Text, show: SavedShow) {
    claim every it in show.segments {
      if it.area_id is some(id) { @area.has(id) }
    }

    claim every minute: Int {
      if show.shown().holds(minute) { @day.has(minute.floor_div(minutes_per_day)) }
    }

    claim if show.shown().is_on_air() { @on_air.has(on_air_key) }

    if show.shown().is_on_air() { @on_air.add_unique(on_air_key) }
    @start.add((show.details.date, minute_of(show.details.on_air)))
    days = days_in(show.shown().hold())
    for done, day in days {
      invariant every i in 0..done { @day.has(days[i]) }

      @day.add(day)
    }

    used = Set.of(show.segments.filter_map(segment => segment.area_id))
    for area_id in used {
      invariant every id in used { _rest.has(id) or @area.has(id) }

      @area.add(area_id)
    }
  }
}

// Only this file and its parts can reach the private tables. access.stet and overlaps.stet show
// their rows to whoever has a `Crew`. edits.stet and invitations.stet read them to make a change.
pub type State {
  // By user id. Show these to others, and not email addresses.
  pub names: store.Table<Text, UserName> = store.Table(),
  areas: store.Table<Text, SavedArea> = store.Table(),
  shows: store.Table<Text, SavedShow, store.InMemory, ShowIndexes> = store.Table(),
  jobs: store.Table<(Text, Text), SavedJob> = store.Table(),  // by show id and job id

  // By the invitee's user id, until they accept. Earlier releases saved none.
  invitations: store.Table<Text, SavedInvitation> = store.Table(),
}

pub State is store.Tables

pub const database = saved_state.Database<State>.new()

// Users sign in with an email address that they've shown is theirs. Their session is in a cookie.
pub const store_options: saved_state.Options = saved_state.Options {
  members: members.Options {
    token_transport: :cookie,
    names: :confirmed_emails,
    top_role: Role.producer.rank(),  // A producer who leaves can be removed by another.
  },
}

pub State is saved_state.Stored {
  keeps_members = true
  keeps_jobs = true  // That's the queue that sends mail, and not the stagehands' jobs.
  staff_role = Role.floor_manager.rank()  // The lowest rank for an export that takes `Staff`.

  // This runs after every change. If a rule is broken, nothing is saved.
  fn rules(before: State, after: State, edit tx: Tx) {
    State { names, areas, shows, jobs, invitations } = after
    role = roles.with_rank(tx.role)
    is_in_charge = role is :producer | :floor_manager

    only_own_name = names.all_changes(before.names, (member_id, _, _) => member_id == tx.user_id)
    tx.guard_rule("only those in charge set someone else's name", only_own_name or is_in_charge)

    kept_senders = tx.keeps_rule(
      "only those in charge open an invitation, and in their own name",
      invitations.all_changes(before.invitations, (_, _, now) => {
        invitation = now else return true
        invitation.has_ended or (is_in_charge and invitation.sender_id == tx.user_id)
      }),
    )
    proved require kept_senders

    kept_areas = tx.keeps_rule(
      "only those in charge change the studio's areas",
      areas.all_changes(before.areas, (_, _, _) => is_in_charge),
    )
    proved require kept_areas

    kept_shows = tx.keeps_rule(
      "only a producer changes a show or its running order, though a floor manager may call it",
      shows.all_changes(before.shows, (_, was, now) => {
        role is :producer or (is_in_charge and differs_only_in_calling(was, now))
      }),
    )
    proved require kept_shows

    kept_record = tx.keeps_rule(
      "what has gone out only changes by one press, or by taking the latest back",
      shows.all_changes(before.shows, (_, was, now) => keeps_the_record(was, now)),
    )
    proved require kept_record

    kept_changes = tx.keeps_rule(
      "a show never forgets a change that was published",
      shows.all_changes(before.shows, (_, was, now) => keeps_published_changes(was, now)),
    )
    proved require kept_changes

    kept_plans = tx.keeps_rule(
      "only a floor manager plans jobs",
      jobs.all_changes(before.jobs, (key, was, now) => {
        role is :floor_manager
          or has_same_plan(was, now)
          or after.went_with_segment(key.0, was, now)
      }),
    )
    proved require kept_plans

    kept_ticks = tx.keeps_rule(
      "only its own stagehand ticks a job, or takes the tick back",
      jobs.all_changes(before.jobs, (_, was, now) => {
        was?.tick == now?.tick
          or (role is not :newcomer and was?.details.stagehand_id == tx.user_id)
      }),
    )
    proved require kept_ticks

    kept_days = tx.keeps_rule(
      "a tick that has no day always counts for the same one",
      shows.all_changes(before.shows, (_, was, now) => {
        was is none or now is none or was?.day_of_undated_ticks() == now?.day_of_undated_ticks()
      }),
    )
    proved require kept_days

    kept_work = tx.keeps_rule(
      "a finished job isn't edited or deleted",
      jobs.all_changes(before.jobs, (_, was, now) => keeps_finished_work(was, now)),
    )
    proved require kept_work

    // These are proved of every route, and don't run. The `if` lets state.tests break them on
    // purpose. No route can get past it, since package.stet forbids `skip_proof`.
    if not tx.skips_proof {
      // `invariants` guards these two as well, for rows that another release saved.
      proved require if before.has_every_jobs_segment() { after.has_every_jobs_segment() }
      proved require if before.has_every_segments_area() { after.has_every_segments_area() }

      // No change makes two shows share a minute of the studio that they didn't share before.
      proved require after.shares_no_more_than(before)

      // The unique index `on_air` guards this as well.
      proved require if before.has_one_on_air_at_most() { after.has_one_on_air_at_most() }
    }
  }

  // These also run on every row when a new release starts.
  fn invariants(before: State, after: State, edit checks: saved_state.Checks) {
    State { areas, shows, jobs, .. } = after

    areas_exist = shows.all_new_values(
      before.shows,
      show => show.segments,
      segments => segments.all(segment => segment.area_id.map(id => areas.has(id)) else true),
    )
    checks.guard_rule("a segment's area exists", areas_exist)

    // A job names its segment by id, so with two of them it would be planned and listed twice.
    ids_differ = shows.all_new_values(
      before.shows,
      show => show.segments,
      segments => Set.of(segments.map(segment => segment.id)).size == segments.size,
    )
    checks.guard_rule("no segment is in a show twice", ids_differ)

    used_areas_stay = areas.all_changes(before.areas, (id, _, _) => {
      areas.has(id) or shows.count_by(it => it.area, id) == 0
    })

    checks.guard_rule("an area that a segment uses isn't removed", used_areas_stay)

    segments_exist = jobs.all_changes(before.jobs, (key, _, now) => {
      job = now else return true
      after.has_segment(key.0, job.segment_id)
    })

    checks.guard_rule("a job's segment exists", segments_exist)

    no_orphans = shows.all_changes(before.shows, (id, _, now) => {
      jobs.all()
        .under(id)
        .values()
        .all(job => now is some(show) and show.has_segment(job.segment_id))
    })

    checks.guard_rule("a segment that has jobs isn't removed", no_orphans)
  }
}

// `State.rules` proves that each change keeps these, and this that a new server starts with them.
pub proof fn new_state_is_whole() {
  claim State {}.has_every_jobs_segment() and State {}.has_every_segments_area()
  claim State {}.has_one_on_air_at_most()
}
