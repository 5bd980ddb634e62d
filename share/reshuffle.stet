// The changes that a producer tries out on a running order before publishing them. They name
// segments by id, so they still make sense if someone else has changed the order meanwhile.
import ./episode { Show }
import ./running_order { Segment, SegmentDetails }

pub type Step =
  | move_before(Text?)  // With none, the segment goes to the end.
  | revise(SegmentDetails)
  | drop
  | put_back

pub data Change { segment_id: Text, step: Step }

pub fn apply(show: Show, changes: [Change]) -> Show {
  // No segment is lost or repeated, so no job is left without one.
  claim is_permutation(ids(result.segments), ids(show.segments))
  claim result.details == show.details

  // A segment that the producer didn't touch stays as it was.
  claim every segment in show.segments {
    result.segments.has(segment) or any change in changes { change.segment_id == segment.id }
  }

  var segments = show.segments
  for change in changes { apply_one(edit segments, change) }
  Show { ..show, segments }
}

// A change to a segment that has since been deleted does nothing.
fn apply_one(edit segments: List<Segment>, change: Change) {
  claim is_permutation(ids(segments), ids(old segments))
  claim every it in old segments { it.id == change.segment_id or segments.has(it) }

  at = segments.find_where(segment => segment.id == change.segment_id) else return
  match change.step {
    :move_before(next_id) => {
      moved = segments.remove(at)
      place = if next_id is some(id) {
        segments.find_where(it => it.id == id) else at
      } else {
        segments.size
      }

      segments.insert(place, moved)
    }
    :revise(SegmentDetails { title, minutes, area_id }) => segments[at] = Segment {
      ..segments[at],
      title,
      minutes,
      area_id,
    }
    :drop => segments[at].is_standby = true
    :put_back => segments[at].is_standby = false
  }
}

spec fn ids(segments: [Segment]) -> [Text] { segments.map(segment => segment.id) }
