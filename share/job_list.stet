// One stagehand's jobs, in the order to do them.
import ./plan { Setup, TimedJob }
import ./running_order { Segment }
import ./spans { Span }

// A job with no time of its own has its `turn` when the job before it in its setup ends.
pub data ListedJob { timed: TimedJob, segment: Segment, window: Span, turn: Int }

pub fn for_stagehand(setups: [Setup], stagehand_id: Str) -> List<ListedJob> {
  claim every i in 1..result.size { result[i - 1].turn <= result[i].turn }

  var listed = List<ListedJob>()
  for setup in setups {
    var last_end = setup.window.from
    for timed in setup.jobs {
      var turn = last_end
      if timed.timing is :planned(slot) { (turn, last_end) = (slot.from, slot.until) }
      if timed.job.details.stagehand_id == stagehand_id {
        listed.push(ListedJob { timed, segment: setup.segment, window: setup.window, turn })
      }
    }
  }

  listed.sort_by(it => it.turn)
  listed
}
