// One show.
import ../../src/account
import ../../src/shows
import ./layout { Shell }
import ./order_tab { OrderTab }
import ./show_header { ShowHeader }
import ./trial { trial_of }

view ShowScreen(id: Text) at "/shows/{id}" in Shell {
  live board = await Server.shows.board(id)
  live me = await Server.account.me()
  live trial = trial_of(@board)

  <title>{@board.show.details.title}</title>
  <ShowHeader board={@board} may_edit={@me.duties.has(:order_show)}/>
  <OrderTab trial={@trial} may_reorder={@me.duties.has(:order_show)}/>
}
