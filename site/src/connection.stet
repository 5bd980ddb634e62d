// Whether this page knows that it has lost the server.
import notices
import tab
import ../../src/shows { Board }

// A save that's waiting for the server holds up every query, so no press would get through.
live has_warning = not tab.online
  or notices.all.any(it => it.kind is :out_of_date | :saved_but_out_of_date | :waiting)

// A notice can be dismissed, so its going doesn't show that the server is back.
var was_warned = false

task remember_warning {
  run while @has_warning

  @was_warned = true
}

pub live is_lost = @has_warning or @was_warned

// This shows nothing. It ends `is_lost` once the server has the same board as the screen.
pub view Reconnecting(board: Board) {
  task compare_boards {
    run while @was_warned and not @has_warning

    loop {
      fresh: Board? = await Server.shows.board(board.id) catch _ { none }
      if fresh == board { break }
      if fresh is not none { Server.refresh() }
      await sleep(2s)
    }

    @was_warned = false
  }
}
