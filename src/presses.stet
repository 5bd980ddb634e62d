// Producers and floor managers call a show as it goes out.
import calls { Seen }
import server/backend { Tx }
import ../share/calling { Prompt }
import ../share/spans { ClockMinute }
import ./state { State }

const overtaken = "Another press or a reshuffle got in first, so that press did nothing."

// `minute` is the device's, since the server doesn't know the studio's time zone.
export mutation press(
  edit db: State,
  edit tx: Tx,
  show_id: Text,
  seen: Seen<Prompt>,
  minute: ClockMinute,
) {
  // It starts the segment that its button named, or ends the show if that named none. The new turn
  // means that no other press or Back from before it will be accepted.
  claim if succeeds {
    (old db).saved_show(show_id) is some(was)
      and db.saved_show(show_id) is some(now)
      and seen.value.next_id
        == was.shown().running_order().segments.get(was.calling.presses.size)?.id
      and seen.value.turn == was.calling.turn
      and now.calling.turn == was.calling.turn + 1
      and now.calling.presses
        == was.calling.presses + [max(minute, was.calling.presses.last() else minute)]
  }

  claim db.has_same_jobs(old db)

  crew = state.permit(tx, :call_show)
  show = db.show(crew, show_id).shown()
  seen.check_unchanged(Prompt(show), message: overtaken)
  if not calling.offers_press(show, minute) {
    fail calls.invalid(
      if show.is_called() {
        "The show has ended."
      } else {
        "A show goes on air between its crew call and its planned end, and needs a segment to air."
      }
    )
  }

  db.put_calling(crew, show_id, calling.after_press(show, minute))
}

// `seen` is the turn that the page was showing.
export mutation take_back(edit db: State, edit tx: Tx, show_id: Text, seen: Seen<Int>) {
  claim if succeeds {
    (old db).saved_show(show_id) is some(was)
      and db.saved_show(show_id) is some(now)
      and seen.value == was.calling.turn
      and now.calling.turn == was.calling.turn + 1
      and now.calling.presses == was.calling.presses[..was.calling.presses.size - 1]
  }

  claim db.has_same_jobs(old db)

  crew = state.permit(tx, :call_show)
  show = db.show(crew, show_id).shown()
  seen.check_unchanged(show.calling.turn, message: overtaken)
  if not show.is_called() { fail calls.invalid("There's no press to take back.") }
  db.put_calling(crew, show_id, calling.after_back(show))
}
