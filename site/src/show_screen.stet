// One show, with a tab for each kind of person.
import widgets/tabs
import ../../share/roles { Role }
import ../../src/account
import ../../src/people
import ../../src/shows
import ./layout { Shell }
import ./morning { Morning }
import ./order_tab { OrderTab }
import ./setups_tab { SetupsTab }
import ./show_header { ShowHeader }
import ./trial { trial_of }

table ShowTab | label: Str {
  order       | "Running order"
  setups      | "Setups"
}

table first_tab(role: Role) -> ShowTab {
  :floor_manager => :setups
  _              => :order
}

view ShowScreen(id: Text, edit tab: ShowTab? = none) at "/shows/{id}" in Shell {
  live board = await Server.shows.board(id)
  live me = await Server.account.me()
  live available = await Server.people.stagehands()
  live morning = Morning(@board)
  live trial = trial_of(@board)
  live selected = @tab else first_tab(@me.role)
  live may_reorder = @me.duties.has(:order_show)

  <title>{@board.show.details.title}</title>
  <ShowHeader board={@board} may_edit={@may_reorder}/>
  <div class="stack">
    <tabs.Tabs
      id="show"
      aria-label="Views of the show"
      items={ShowTab.all}
      selected={@selected}
      on.select={@tab = value}
    >
      view label(item) { {item.label} }
    </tabs.Tabs>
    <tabs.Panel id="show" class="stack">
      match @selected {
        :order => <OrderTab trial={@trial} may_reorder={@may_reorder}/>
        :setups => <SetupsTab
          morning={@morning}
          available={@available}
          may_plan={@me.duties.has(:plan_jobs)}
        />
      }
    </tabs.Panel>
  </div>
}
