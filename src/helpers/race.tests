// Calls that several people make at the same time.
import calls { ExportCall }
import tasks
import server/scenarios { TestClient, wait }

// Makes the calls at once, and returns whether each was accepted. A save takes some milliseconds,
// so each call is also tried starting in the middle of the others, and after them.
pub fn race(calls: [(TestClient, ExportCall<()>)]) -> List<Bool> {
  delays = calls.map(_ => each(0ms, 2ms, 1s))
  statuses = simulate(only: [], () => tasks.map_index(calls.size, i => {
    wait(delays[i])
    calls[i].0.post_call(calls[i].1).status()
  }))

  expect statuses.all(status => status < 500)

  // Whoever has a second's start on the rest is never the one to be refused.
  expect every i in 0..calls.size {
    statuses[i] == 200 or delays[i] == 1s or delays.count(it => it < 1s) > 1
  }

  statuses.map(status => status == 200)
}
