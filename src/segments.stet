// The producer's changes to a running order.
import calls
import server/backend { Tx }
import ../share/running_order { Segment, SegmentDetails }
import ./state { Crew, State }

// Far more than a morning has room for. It bounds the work of planning a show.
const max_segments = 200

// A new segment goes at the end, where it can't shorten any window.
export mutation add(edit db: State, edit tx: Tx, show_id: Text, details: SegmentDetails) -> Text {
  crew = state.permit(tx, :order_show)
  var show = db.show(crew, show_id)
  check_area(db, crew, details.area_id)
  if show.segments.size >= max_segments {
    fail calls.invalid("A show can have at most {max_segments} segments.")
  }

  SegmentDetails { title, minutes, area_id } = details
  id = tx.new_id()
  show.segments.push(Segment { id, title, minutes, area_id })
  db.put_show(show_id, show)
  id
}

fn check_area(db: State, crew: Crew, area_id: Text?) {
  if area_id is some(id) { _ = db.area(crew, id) }
}
