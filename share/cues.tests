import ./drawn_shows { DrawnCalling, DrawnShow }
import ./job_list { for_stagehand }
import ./plain_plan { plain_plan }

test "in a called show, an area is clear just until the cameras are next due there" (
  drawn: DrawnShow,
  calling: DrawnCalling,
) {
  (show, clock) = calling.applied_to(drawn.show())
  latest = show.calling.presses.last() else return
  (order, now) = (show.order_at(clock), max(clock, latest))
  (setups, at) = (plain_plan(show, drawn.all_jobs(), clock), show.calling.presses.size - 1)
  for item in ["hand 0", "hand 1", "hand 2"].flat_map(it => for_stagehand(setups, it)) {
    given = cue(order, setups, item, clock, none)
    expect (given is none) == (at == setups.size)
    if given is none { continue }

    own = setups.find_where(it => it.segment == item.segment) else never
    is_due = latest + setups[at].segment.minutes <= clock
    is_free = own > at and not setups[at..own].any(it => it.segment.shares_area_with(item.segment))
    if not is_free {
      expect given is not some(:clear_for(_) | :on_next)
    } else if is_due and own == at + 1 {
      expect given == some(:on_next)
    } else {
      expect given == some(:clear_for(setups[own].airtime.from - now))
      expect cue(order, setups, item, clock, :no_connection) == some(:ask(:no_connection))
    }
  }
}
