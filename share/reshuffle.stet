// The changes that a producer tries out on a running order before publishing them. They name
// segments by id, so they still make sense if the order has changed or grown meanwhile.
import ./running_order { Segment, SegmentDetails }
import ./show { Show }

// A segment's details as the producer found them, and as they left them.
pub data Revision { from: SegmentDetails, to: SegmentDetails }

pub type Step = move_before(Text) | move_after(Text) | revise(Revision) | drop | put_back

// The page makes this up and the server saves it, so it can't be much longer than a UUID.
pub type ChangeId = Text where it.size <= 64

// Making a change twice can give another order, so one that has an `id` is published once at most.
pub data Change { segment_id: Text, step: Step, id: ChangeId? = none }

pub fn apply(show: Show, changes: [Change]) -> Show {
  // No segment is lost or repeated, so no job is left without one.
  claim is_permutation(ids(result.segments), ids(show.segments))
  claim result.details == show.details and result.calling == show.calling

  // A segment that the producer didn't touch stays as it was.
  claim every segment in show.segments {
    result.segments.has(segment) or any change in changes { change.segment_id == segment.id }
  }

  // Nor does a title, a length or an area that they didn't alter go back to what they once saw.
  claim every was in show.segments {
    any now in result.segments { keeps_the_rest(was, now, changes) }
  }

  var segments = show.segments
  latest_id = show.latest_started()?.id
  for change in changes { apply_one(edit segments, change, latest_id) }
  Show { ..show, segments }
}

// A change to a segment that has since been deleted does nothing. `latest_id` is the segment that
// started last, if any has.
fn apply_one(edit segments: List<Segment>, change: Change, latest_id: Text?) {
  claim is_permutation(ids(segments), ids(old segments))
  claim every it in old segments { it.id == change.segment_id or segments.has(it) }
  claim every was in old segments {
    any now in segments { keeps_the_rest(was, now, [change]) }
  }

  at = segments.find_where(segment => segment.id == change.segment_id) else return
  match change.step {
    :move_before(next_id) => {
      moved = segments.remove(at)
      segments.insert(segments.find_where(it => it.id == next_id) else at, moved)
    }
    :move_after(previous_id) => {
      moved = segments.remove(at)
      place = segments.find_where(it => it.id == previous_id).map(i => i + 1) else at
      segments.insert(place, moved)
    }
    :revise(revision) => revise(edit segments[at], revision)
    :drop => segments[at].is_standby = true
    :put_back => {
      if not segments[at].is_standby { return }
      segments[at].is_standby = false
      if segments.find_where(it => it.id == latest_id) is some(latest) and at < latest {
        moved = segments.remove(at)
        segments.insert(latest, moved)
      }
    }
  }
}

// Someone else may have changed the other details since.
fn revise(edit segment: Segment, revision: Revision) {
  Revision { from, to } = revision
  if to.title != from.title { segment.title = to.title }
  if to.minutes != from.minutes { segment.minutes = to.minutes }
  if to.area_id != from.area_id { segment.area_id = to.area_id }
}

// Whether `now` is the segment `was`, and differs only in details that the producer altered.
spec fn keeps_the_rest(was: Segment, now: Segment, changes: [Change]) -> Bool {
  was.id == now.id
    and (was.title == now.title or any it in changes {
      it.segment_id == was.id and it.step is :revise(r) and r.from.title != r.to.title
    })
    and (was.minutes == now.minutes or any it in changes {
      it.segment_id == was.id and it.step is :revise(r) and r.from.minutes != r.to.minutes
    })
    and (was.area_id == now.area_id or any it in changes {
      it.segment_id == was.id and it.step is :revise(r) and r.from.area_id != r.to.area_id
    })
}

spec fn ids(segments: [Segment]) -> [Text] { segments.map(segment => segment.id) }
