// Who may see and do what. Queries and mutations get their rows from these functions, and don't
// test the caller themselves.
part of state

// A caller who has been given a role. Only this module can make one, and a query needs one to get
// any row of a private table, so it can't skip the test.
pub check Crew {}

const not_let_in = "You're signed in. Ask the producer or the floor manager to add you to the crew."

fn admit(rank: Int) -> Crew {
  if roles.with_rank(rank) is :newcomer { fail calls.forbidden(not_let_in) }
  Crew {}
}

pub fn viewer(user: User) -> Crew { admit(user.role) }
pub fn author(tx: Tx) -> Crew { admit(tx.role) }

pub type Duty = order_show | call_show | plan_jobs | arrange_studio | let_in | appoint

table may(role: Role, duty: Duty) -> Bool {
  :producer                   | :order_show     => true
  :producer or :floor_manager | :call_show      => true
  :floor_manager              | :plan_jobs      => true
  :producer or :floor_manager | :arrange_studio => true
  :producer or :floor_manager | :let_in         => true
  :producer                   | :appoint        => true
  _                           | _               => false
}

table refusal(duty: Duty) -> Str {
  :order_show     => "Only the producer can change a show or its running order."
  :call_show      => "Only the producer or the floor manager can call a show."
  :plan_jobs      => "Only the floor manager can plan jobs."
  :arrange_studio => "Only the producer or the floor manager can change the studio's areas."
  :let_in         => "Only the producer or the floor manager can add people to the crew."
  :appoint        => "Only the producer can make someone a floor manager or a producer."
}

// The page is sent these, so that it offers only what the server would allow.
pub fn duties_of(user: User) -> List<Duty> {
  Duty.all.filter(duty => may(roles.with_rank(user.role), duty))
}

// Refuses a change unless the duty belongs to whoever is making it.
pub fn permit(tx: Tx, duty: Duty) -> Crew {
  if not may(roles.with_rank(tx.role), duty) { fail calls.forbidden(refusal(duty)) }
  author(tx)
}

pub fn duty_to_give(role: Role) -> Duty {
  if role is :newcomer | :stagehand { :let_in } else { :appoint }
}

// ## Areas

pub fn State.all_areas(self, _crew: Crew) -> List<studio.Area> {
  @areas.all().to_list().map(((id, area)) => studio.Area { id, name: area.name, hue: area.hue })
}

pub fn State.area(self, _crew: Crew, id: Str) -> SavedArea {
  @areas.get(id) else fail calls.invalid("That area has been removed from the studio.")
}

// ## Shows

pub fn State.show(self, _crew: Crew, id: Str) -> SavedShow {
  @shows.get(id) else fail calls.not_found("That show has been deleted, or never existed.")
}

pub fn State.all_shows(self, _crew: Crew) -> List<(Text, SavedShow)> { @shows.all().to_list() }

pub fn State.show_ids_from(self, _crew: Crew, first_day: time.Date, limit: Size) -> List<Text> {
  @shows.all_by(it => it.start).from((first_day, 0)).limit(limit).keys()
}

pub fn State.count_shows_in(self, _crew: Crew, area_id: Str) -> Int {
  @shows.count_by(it => it.area, area_id)
}

// ## Jobs

pub fn can_take_jobs(member: members.Member) -> Bool {
  roles.with_rank(member.role) is :stagehand and not member.disabled
}

pub fn State.jobs_of(self, _crew: Crew, show_id: Str) -> List<Job> {
  // Every plan starts from this list, so it has each of the show's jobs, as saved and in order.
  claim result.size == @jobs.count_under(show_id)
  claim every job in result {
    @jobs.row((show_id, job.id)) is some(row)
      and row.segment_id == job.segment_id
      and row.details == job.details
      and row.tick?.at == job.tick?.at
      and row.tick?.placing == job.tick?.placing
      and job.tick?.day
        == (if row.tick is some(tick) {
          if tick.day is none { @shows.row(show_id)?.day_of_undated_ticks() } else { tick.day }
        } else {
          none
        })
  }

  claim every id: Text {
    if @jobs.row((show_id, id)) is not none {
      any job in result { job.id == id }
    }
  }

  claim every i in 1..result.size {
    @jobs.row((show_id, result[i - 1].id)) is some(ahead)
      and @jobs.row((show_id, result[i].id)) is some(behind)
      and ahead.sort_key <= behind.sort_key
  }

  var rows = @jobs.all().under(show_id).to_list()
  rows.sort_by(row => row.1.sort_key[..])
  prove every row in rows { @jobs.row((show_id, row.0.1)) == row.1 }
  prove every i in 1..rows.size { rows[i - 1].1.sort_key <= rows[i].1.sort_key }
  rows.map(((key, job)) => Job {
    id: key.1,
    segment_id: job.segment_id,
    details: job.details,
    tick: job.tick.map(it => @shown_tick(show_id, it)),
  })
}

fn State.shown_tick(self, show_id: Str, tick: SavedTick) -> Tick {
  day = tick.day
    else @shows.read(show_id, show => show.day_of_undated_ticks())
    else panic("a job's show exists")
  Tick { at: tick.at, day, placing: tick.placing }
}

pub fn State.job(self, _crew: Crew, show_id: Str, id: Str) -> SavedJob {
  @jobs.get((show_id, id)) else fail calls.not_found("That job has been deleted.")
}

pub fn State.job_to_replan(self, tx: Tx, show_id: Str, id: Str) -> SavedJob {
  job = @job(permit(tx, :plan_jobs), show_id, id)
  if job.tick is not none {
    fail calls.invalid(
      "That job has been ticked off, so it stays as it is unless its stagehand unticks it."
    )
  }

  job
}

pub fn State.own_job(self, tx: Tx, show_id: Str, id: Str) -> SavedJob {
  job = @job(author(tx), show_id, id)
  if job.details.stagehand_id != tx.user_id {
    fail calls.forbidden("That's someone else's job, so only they can tick it.")
  }

  job
}
