// One show.
import ../../src/account
import ../../src/shows
import ./layout { Shell }
import ./morning { Morning }
import ./order_tab { OrderTab }
import ./show_header { ShowHeader }

view ShowScreen(id: Text) at "/shows/{id}" in Shell {
  live board = await Server.shows.board(id)
  live me = await Server.account.me()
  live morning = Morning(@board)

  <title>{@board.show.details.title}</title>
  <ShowHeader board={@board} may_edit={@me.duties.has(:order_show)}/>
  <OrderTab morning={@morning} may_reorder={@me.duties.has(:order_show)}/>
}
