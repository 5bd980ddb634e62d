// One show, with a tab for each kind of person.
import widgets/tabs
import ../../share/roles { Role }
import ../../src/account
import ../../src/people
import ../../src/shows
import ./call_buttons { CallButtons }
import ./changed_jobs { WatchJobs }
import ./connection { Reconnecting }
import ./job_lists { CrewTab }
import ./layout { Shell }
import ./morning { Morning, order_now }
import ./my_jobs_tab { MyJobsTab }
import ./on_air_sign { OnAirSign }
import ./order_tab { OrderTab }
import ./other_shows { OtherOnAirBanner, OverlapBanners }
import ./roster { Roster }
import ./setups_tab { SetupsTab }
import ./show_header { ShowHeader }
import ./trial { trial_of }

table ShowTab | label: Str {
  mine        | "My jobs"
  order       | "Running order"
  setups      | "Setups"
  crew        | "Crew"
}

table first_tab(role: Role) -> ShowTab {
  :stagehand     => :mine
  :floor_manager => :setups
  _              => :order
}

view ShowScreen(id: Text, edit tab: ShowTab? = none) at "/shows/{id}" in Shell {
  live board = await Server.shows.board(id)
  live me = await Server.account.me()
  live takers = await Server.people.stagehands()
  live order = order_now(@board.show)
  live morning = Morning(@board, @order, Roster { takers: @takers })
  live trial = trial_of(@morning)
  live has_own_list = @me.role is :stagehand or @board.stagehands.any(it => it.id == @me.id)
  live offered = ShowTab.all.filter(it => it is not :mine or @has_own_list)
  live selected = if @tab is some(chosen) and @offered.has(chosen) {
    chosen
  } else {
    first_tab(@me.role)
  }

  live may_reorder = @me.duties.has(:order_show)
  live may_plan = @me.duties.has(:plan_jobs)

  <title>{@board.show.details.title}</title>
  <Reconnecting board={@board}/>
  <WatchJobs board={@board} my_id={@me.id}/>
  <ShowHeader board={@board} order={@order} may_edit={@may_reorder}/>
  <OverlapBanners board={@board}/>
  <div class="stack">
    <OtherOnAirBanner morning={@morning}/>
    <OnAirSign morning={@morning}/>
    if @me.duties.has(:call_show) { <CallButtons show_id={id} show={@board.show}/> }
    <tabs.Tabs
      id="show"
      aria-label="Views of the show"
      items={@offered}
      selected={@selected}
      on.select={@tab = value}
    >
      view label(item) { {item.label} }
    </tabs.Tabs>
    <tabs.Panel id="show" class="stack">
      match @selected {
        :mine => <MyJobsTab morning={@morning} my_id={@me.id}/>
        :crew => <CrewTab morning={@morning} may_plan={@may_plan}/>
        :order => <OrderTab trial={@trial} may_reorder={@may_reorder}/>
        :setups => <SetupsTab morning={@morning} may_plan={@may_plan}/>
      }
    </tabs.Panel>
  </div>
}
