// One show.
import ../../src/account
import ../../src/shows
import ./layout { Shell }
import ./show_header { ShowHeader }

view ShowScreen(id: Text) at "/shows/{id}" in Shell {
  live board = await Server.shows.board(id)
  live me = await Server.account.me()

  <title>{@board.show.details.title}</title>
  <ShowHeader board={@board} may_edit={@me.duties.has(:order_show)}/>
}
