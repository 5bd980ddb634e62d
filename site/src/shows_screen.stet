// The first screen has the next few shows, and then a table of them all.
import icons { Icon }
import locale
import extra/data_table { DataTable }
import ../../share/plan
import ../../src/account
import ../../src/shows { Board, ListedShow }
import ./area_tag { area_of }
import ./layout { Shell }
import ./show_forms { NewShowDialog }
import ./wall_clock

view ShowsScreen() at "/" in Shell {
  live me = await Server.account.me()
  live nearest = await Server.shows.upcoming()
  live listed = await Server.shows.list()
  live upcoming = @nearest.filter(board => board.show.details.date >= wall_clock.today)
  var is_adding = false

  <title>"Shows"</title>
  <header>
    <h1>"Shows"</h1>
    if @me.duties.has(:order_show) {
      <button class="primary" on.click={@is_adding = true}>
        <Icon name={icons.plus}/>"New show"
      </button>
    }
  </header>
  if @upcoming.is_empty() {
    <p class="empty">"No shows are coming up. The producer starts one, and orders its segments."</p>
  } else {
    <div class="show-cards">
      for board in @upcoming key board.id { <ShowCard board={board}/> }
    </div>
  }
  if @listed.size > @upcoming.size { <AllShows listed={@listed}/> }
  if @is_adding { <NewShowDialog on.close={@is_adding = false}/> }
}

view ShowCard(board: Board) {
  live details = board.show.details
  live order = board.show.running_order()
  live misfits = plan.setups(@order, board.jobs).count(setup => not setup.fits())

  <a class="card stack show-card" href="/shows/{board.id}">
    <hgroup>
      <div class="row">
        <h2>{@details.title}</h2>
        <span class="badge end" class.primary={@details.date == wall_clock.today}>
          {locale.relative_date(@details.date, wall_clock.today)}
        </span>
      </div>
      <p>"{locale.date(@details.date, :full)} · {@order.broadcast().label()}"</p>
    </hgroup>
    <div class="strip" aria-hidden="true">
      for segment in @order.segments {
        <span
          class="area-{area_of(segment, board.areas).hue}"
          style.flex-grow="{segment.minutes}"
        ></span>
      }
    </div>
    <div class="row">
      if board.jobs.is_empty() {
        <span class="status">"No jobs yet"</span>
      } else if @misfits == 0 {
        <span class="status success">"Every setup fits"</span>
      } else {
        <span class="status danger">
          "{@misfits.with_noun("setup doesn't", "setups don't")} fit"
        </span>
      }
      <small class="muted end">{@order.segments.size.with_noun("segment", "segments")}</small>
    </div>
  </a>
}

view AllShows(listed: List<ListedShow>) {
  live columns = [
    data_table.column("title", "Show"),
    data_table.column("date", "Day"),
    data_table.column("segments", "Segments"),
    data_table.column("minutes", "Minutes"),
  ]
  live table = data_table.table(listed, show => show.id, @columns, default_sort: "-date")

  <section>
    <h2>"All shows"</h2>
    <DataTable table={@table} label="All shows">
      view cell(show, field) {
        match field {
          "title" => <a class="row-link" href="/shows/{show.id}">{show.title}</a>
          "date" => "{locale.date(show.date)}"
          else => "{@table.cell_text(show, field)}"
        }
      }
    </DataTable>
  </section>
}
