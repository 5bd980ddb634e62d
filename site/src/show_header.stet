// A show's title and times, with the producer's menu for changing them.
import calls
import icons { Icon }
import locale
import router
import widgets/dialog
import widgets/menus { Menu, MenuItem }
import ../../share/running_order { RunningOrder }
import ../../share/spans { clock }
import ../../src/shows { Board, Deletion }
import ./show_forms { CopyShowDialog, EditShowDialog }
import ./wall_clock

pub view ShowHeader(board: Board, order: RunningOrder, may_edit: Bool) {
  live details = board.show.details

  <header>
    <hgroup>
      <div class="row">
        <h1>{@details.title}</h1>
        <span class="badge" class.warning={@details.date < wall_clock.today}>
          {locale.relative_date(@details.date, wall_clock.today)}
        </span>
      </div>
      <p>
        "{locale.date(@details.date, :full)} · Crew call {clock(order.crew_call)} · On air {order.broadcast().label()}"
      </p>
    </hgroup>
    if may_edit { <ShowMenu board={board}/> }
  </header>
}

view ShowMenu(board: Board) {
  live decision = calls.deciding_on(Deletion { show: board.show, job_count: board.jobs.size })
  var is_editing = false
  var is_copying = false

  action delete() {
    skip if running

    jobs = board.jobs.size.with_noun("job", "jobs")
    detail = "Its running order and {jobs} will be gone for good."
    if await dialog.confirm(
      "Delete this show?",
      detail: detail,
      accept: "Delete",
      is_destructive: true,
    ) {
      await Server.shows.delete(board.id, @decision.seen)
      router.push("/")
    }
  }

  <Menu class="ghost" aria-label="Show settings">
    view label() { <Icon name={icons.settings_2}/>"Show settings" }
    <MenuItem on.click={@is_editing = true}>"Edit title and times"</MenuItem>
    <MenuItem on.click={@is_copying = true}>"Copy to another day"</MenuItem>
    <MenuItem class="danger" on.click={delete()}>"Delete show"</MenuItem>
  </Menu>
  if @is_copying {
    <CopyShowDialog board={board} on.close={@is_copying = false}/>
  }
  if @is_editing {
    <EditShowDialog board={board} on.close={@is_editing = false}/>
  }
}
