// The first screen has the next few shows, and then a table of them all.
import icons { Icon }
import locale
import router
import extra/data_table { DataTable }
import ../../share/plan { Setup }
import ../../share/show { upcoming_count }
import ../../src/account
import ../../src/shows { Board, ListedShow }
import ./layout { Shell }
import ./morning { Morning, order_now }
import ./show_forms { NewShowDialog }
import ./timeline { Timeline }
import ./wall_clock

view ShowsScreen() at "/" in Shell {
  live me = await Server.account.me()
  live nearest = await Server.shows.upcoming()
  live listed = await Server.shows.list()
  live ahead = @nearest.filter(board => board.show.details.date >= wall_clock.today)
  live upcoming = @ahead[..min(upcoming_count, @ahead.size)]
  var is_adding = false

  <title>"Shows"</title>
  <header>
    <h1>"Shows"</h1>
    if @me.duties.has(:order_show) {
      <button class="primary" on.click={@is_adding = true}>
        <Icon name={icons.plus}/>"New show"
      </button>
    }
  </header>
  if @upcoming.is_empty() {
    <p class="empty">"No shows are coming up. The producer starts one, and orders its segments."</p>
  } else {
    <div class="show-cards">
      for i, board in @upcoming key board.id {
        <ShowCard board={board} is_next={i == 0}/>
      }
    </div>
  }
  if @listed.size > @upcoming.size { <AllShows listed={@listed}/> }
  if @is_adding { <NewShowDialog on.close={@is_adding = false}/> }
}

view ShowCard(board: Board, is_next: Bool) {
  live details = board.show.details
  live order = order_now(board.show)
  live morning = Morning(board, @order, none)

  <section class="card stack show-card" class.is-next={is_next}>
    <hgroup>
      <div class="row">
        <h2><a href="/shows/{board.id}">{@details.title}</a></h2>
        <span class="badge" class.primary={@details.date == wall_clock.today}>
          {locale.relative_date(@details.date, wall_clock.today)}
        </span>
        <Icon name={icons.arrow_right} class="end muted"/>
      </div>
      <p>"{locale.date(@details.date, :full)} · {@order.broadcast().label()}"</p>
    </hgroup>
    if is_next and not @morning.setups.is_empty() {
      <div class="wide-only chart" role="presentation" on.click={router.push("/shows/{board.id}")}>
        <Timeline morning={@morning}/>
      </div>
    }
    <div class.narrow-only={is_next}><AreaStrip morning={@morning}/></div>
    <div class="row">
      <FitStatus setups={@morning.setups}/>
      <small class="muted end">{@morning.setups.size.with_noun("segment", "segments")}</small>
    </div>
  </section>
}

view AreaStrip(morning: Morning) {
  <div class="strip" aria-hidden="true">
    for setup in morning.setups key setup.segment.id {
      <span
        class="area-{morning.area(setup.segment).hue}"
        style.flex-grow="{setup.airtime.minutes()}"
      ></span>
    }
  </div>
}

view FitStatus(setups: [Setup]) {
  live misfits = setups.count(setup => not setup.fits())

  if setups.all(setup => setup.jobs.is_empty()) {
    <span class="status">"No jobs yet"</span>
  } else if @misfits == 0 {
    <span class="status success">"Every setup fits"</span>
  } else {
    <span class="status danger">"{@misfits.with_noun("setup doesn't", "setups don't")} fit"</span>
  }
}

view AllShows(listed: List<ListedShow>) {
  live columns = [
    data_table.column("title", "Show"),
    data_table.column("date", "Day"),
    data_table.column("segments", "Segments"),
    data_table.column("minutes", "Minutes"),
  ]
  live table = data_table.table(listed, show => show.id, @columns, default_sort: "-date")

  <section>
    <h2>"All shows"</h2>
    <DataTable table={@table} label="All shows">
      view cell(show, field) {
        match field {
          "title" => <a class="row-link" href="/shows/{show.id}">{show.title}</a>
          "date" => "{locale.date(show.date)}"
          else => "{@table.cell_text(show, field)}"
        }
      }
    </DataTable>
  </section>
}
