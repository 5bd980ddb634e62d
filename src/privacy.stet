// Proves that a newcomer learns nothing by reading. Nothing calls this code.
import calls { CallError }
import error
import server/backend { Now, User }
import ../share/studio { Area }
import ./areas
import ./jobs
import ./shows
import ./state { State }

// Each query that reads the shows or the studio answers someone with no role in the same way,
// whatever has been saved. Add a line for each new query. access.tests finds them by itself.
pub fn newcomer_learns_nothing(
  user: User,
  db: State,
  other: State,
  now: Now,
  id: Text,
) -> ProofOnly<Bool> fails nothing {
  claim result

  // Every account starts at rank 0. This doesn't ask access.stet, which it's checking.
  if user.role != 0 { return proof_only(true) }
  (one, two) = (answers(user, db, now, id), answers(user, other, now, id))
  proof_only(identical(one, two))
}

data Answers {
  areas: Outcome<List<Area>>,
  board: Outcome<shows.Board>,
  upcoming: Outcome<List<shows.Board>>,
  shows: Outcome<List<shows.ListedShow>>,
  repeatable: Outcome<Int>,
}

fn answers(user: User, db: State, now: Now, id: Text) -> Answers {
  Answers {
    areas: outcome(() => areas.list(user, db)),
    board: outcome(() => shows.board(user, db, id)),
    upcoming: outcome(() => shows.upcoming(user, db, now)),
    shows: outcome(() => shows.list(user, db)),
    repeatable: outcome(() => jobs.count_repeatable(user, db, id)),
  }
}

// A refusal could give something away too, so it's compared as well.
type Outcome<T> = replied(T) | refused(CallError) | failed(error.Error)

fn outcome<T>(ask: fn() -> T fails CallError | error.Error) -> Outcome<T> {
  :replied(ask() catch failure {
    return match failure {
      CallError(refusal) => :refused(refusal)
      error.Error(cause) => :failed(cause)
    }
  })
}
