// How each screen says why a finished job is marked "check it".
import locale
import ../../share/show { ReasonToCheck }

// For the stagehand's own list, which has a line for each reason.
pub fn to_stagehand(reason: ReasonToCheck) -> Text {
  match reason {
    :other_day(day) => "You did this for another day ({locale.date(day, :long)})."
    :reshuffled => "A reshuffle has changed how the area is used since you did this."
  }
}

// For the show's panel, which ends the sentence itself.
pub fn to_crew(stagehand: Str, reasons: [ReasonToCheck]) -> Text {
  clauses = reasons.map(reason => match reason {
    :other_day(day) => "for another day ({locale.date(day, :long)})"
    :reshuffled => "before a reshuffle changed how its area is used"
  })

  "{stagehand} did this {clauses.join(" and ")}"
}

// For a preview. A job that comes back from standby may have been done for another day.
pub fn to_producer(reasons: [ReasonToCheck]) -> Text {
  clauses = reasons.map(reason => match reason {
    :other_day(_) => "for another day"
    :reshuffled => "this changes how its area is used"
  })

  "It's already done, but {clauses.join(", and ")}."
}
