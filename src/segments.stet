// The producer's changes to a running order.
import calls { Seen }
import server/backend { Tx }
import ../share/calling
import ../share/preview { Preview }
import ../share/reshuffle { Change }
import ../share/running_order { Segment, SegmentDetails, max_segments }
import ../share/spans { ClockMinute }
import ./state { Crew, SavedShow, State }

// A new segment goes at the end, where it can't shorten any window.
export mutation add(edit db: State, edit tx: Tx, show_id: Text, details: SegmentDetails) -> Text {
  crew = state.permit(tx, :order_show)
  var show = db.show(crew, show_id)
  check_area(db, crew, details.area_id)
  if show.segments.size >= max_segments {
    fail calls.invalid("A show can have at most {max_segments} segments.")
  }

  SegmentDetails { title, minutes, area_id } = details
  id = tx.new_id()
  show.segments.push(Segment { id, title, minutes, area_id })
  db.put_show(show_id, show)
  id
}

// A reshuffle may squeeze setups out, since that's the producer's call, but only those that they
// were shown. `seen` comes from the browser, so it's compared and never saved. `minute` is the one
// that it was drawn for, so that the clock doesn't put it out of date.
export mutation publish(
  edit db: State,
  edit tx: Tx,
  show_id: Text,
  changes: List<Change>,
  minute: ClockMinute,
  seen: Seen<Preview>,
) {
  // What the producer saw is the preview of what has happened, with the jobs as they are now.
  claim if succeeds {
    (old db).saved_show(show_id) is some(was)
      and db.saved_show(show_id) is some(now)
      and now.shown() == reshuffle.apply(was.shown(), changes)
      and seen.value == Preview(was.shown(), now.shown(), (old db).saved_jobs(show_id), minute)
  }

  // No change is made twice, since it's only accepted if it's new, and is then on record.
  claim every change in changes {
    if succeeds and change.id is some(id) {
      (old db).saved_show(show_id) is some(was)
        and not was.published_changes.has(id)
        and db.saved_show(show_id) is some(now)
        and now.published_changes.has(id)
    }
  }

  claim db.has_same_jobs(old db)

  crew = state.permit(tx, :order_show)
  saved = db.show(crew, show_id)
  (ids, published) = (changes.filter_map(it => it.id), Set.of(saved.published_changes))
  if ids.any(id => published.has(id)) {
    fail calls.invalid("Your earlier Publish was saved, so this one did nothing.")
  }

  after = reshuffle.apply(saved.shown(), changes)
  for segment in after.segments { check_area(db, crew, segment.area_id) }

  // `put_show` refuses this too, but only after `seen` is checked. The page previews such a trial
  // with fewer presses, so the producer would be told that the show had changed, and not why.
  if calling.objection(saved.shown(), after) is some(why) { fail calls.invalid(why) }
  seen.check_unchanged(
    Preview(saved.shown(), after, db.jobs_of(crew, show_id), minute),
    message: "The show or its jobs have changed since that preview. Check it again, then publish.",
  )
  db.put_show(show_id, SavedShow {
    ..saved,
    segments: after.segments,
    published_changes: saved.published_changes + ids,
  })
}

pub data Deletion { segment: Segment, job_count: Int }

// A segment has to be dropped first, so that deleting one never changes a window unseen.
export mutation delete(edit db: State, edit tx: Tx, show_id: Text, seen: Seen<Deletion>) {
  crew = state.permit(tx, :order_show)
  show = db.show(crew, show_id)
  segment = show.segments.first_where(it => it.id == seen.value.segment.id) else return
  if not segment.is_standby {
    fail calls.invalid("Drop that segment to standby before deleting it.")
  }

  job_count = db.jobs_of(crew, show_id).count(job => job.segment_id == segment.id)
  seen.check_unchanged(Deletion { segment, job_count })
  db.remove_segment(show_id, segment.id)
}

fn check_area(db: State, crew: Crew, area_id: Text?) {
  if area_id is some(id) { _ = db.area(crew, id) }
}
