// What the server saves, and the rules that every change has to follow.
part access

import calls
import time
import server/backend { User }
import server/members
import server/saved_state { Tx }
import server/store
import ../share/episode { Show, ShowDetails }
import ../share/roles { Role }
import ../share/running_order { Segment }
import ../share/studio { AreaName }

pub type UserName = Text
  where not it.is_blank() and it.char_count() <= 100, "Enter a name of up to 100 characters."

pub data SavedArea { name: AreaName, hue: Int }

pub data SavedShow { details: ShowDetails, segments: List<Segment> = [] }

pub fn SavedShow.shown(self) -> Show { Show { details: @details, segments: @segments } }

pub data ShowIndexes { date: store.Index<time.Date>, area: store.Index<Text> }

pub ShowIndexes is store.Indexes<Text, SavedShow> {
  fn add_keys(edit self, _id: Text, show: SavedShow) {
    @date.add(show.details.date)
    for area_id in Set.of(show.segments.filter_map(segment => segment.area_id)) {
      @area.add(area_id)
    }
  }
}

// The private tables can only be read through access.stet, which asks who is looking.
pub type State {
  // By user id. SavedShow these to others, and not email addresses.
  pub names: store.Table<Text, UserName> = store.Table(),
  areas: store.Table<Text, SavedArea> = store.Table(),
  shows: store.Table<Text, SavedShow, store.InMemory, ShowIndexes> = store.Table(),
}

pub State is store.Tables

pub const database = saved_state.Database<State>.new()

// Users sign in with an email address that they've shown is theirs. Their session is in a cookie.
pub const store_options: saved_state.Options = saved_state.Options {
  members: members.Options {
    token_transport: :cookie,
    names: :confirmed_emails,
    top_role: Role.producer.rank(),  // A producer who leaves can be removed by another.
  },
}

pub State is saved_state.Stored {
  keeps_members = true
  keeps_jobs = true
  staff_role = Role.floor_manager.rank()  // The lowest rank for an export that takes `Staff`.

  // This runs after every change. If a rule is broken, nothing is saved.
  fn rules(before: State, after: State, edit tx: Tx) {
    State { names, areas, shows } = after
    role = roles.with_rank(tx.role)
    is_in_charge = role is :producer | :floor_manager

    only_own_name = names.all_changes(before.names, (member_id, _, _) => member_id == tx.user_id)
    tx.guard_rule("only those in charge set someone else's name", only_own_name or is_in_charge)

    kept_areas = tx.keeps_rule(
      "only those in charge change the studio's areas",
      areas.all_changes(before.areas, (_, _, _) => is_in_charge),
    )
    proved require kept_areas

    kept_shows = tx.keeps_rule(
      "only a producer changes a show or its running order",
      shows.all_changes(before.shows, (_, _, _) => role is :producer),
    )
    proved require kept_shows
  }

  // These also run on every row when a new release starts.
  fn invariants(before: State, after: State, edit checks: saved_state.Checks) {
    State { areas, shows, .. } = after

    areas_exist = shows.all_new_values(
      before.shows,
      show => show.segments,
      segments => segments.all(segment => segment.area_id.map(id => areas.has(id)) else true),
    )
    checks.guard_rule("a segment's area exists", areas_exist)

    used_areas_stay = areas.all_changes(before.areas, (id, _, _) => {
      areas.has(id) or shows.count_by(it => it.area, id) == 0
    })

    checks.guard_rule("an area that a segment uses isn't removed", used_areas_stay)
  }
}

pub fn State.put_area(edit self, id: Str, take area: SavedArea) { @areas.put(id, area) }
pub fn State.add_show(edit self, id: Str, take show: SavedShow) { @shows.insert(id, show) }
pub fn State.put_show(edit self, id: Str, take show: SavedShow) { @shows.put(id, show) }
