// Helpers with which the other files' scenes make a call that's refused, or several at once.
import calls { ExportCall }
import tasks
import server/scenarios { Call, TestClient }

// Expects the call to be forbidden, and returns the reason that's given.
pub fn refused<T: Owned>(client: TestClient, call: ExportCall<T>) -> Text {
  _ = client.send(call) catch e {
    expect e.kind is :forbidden
    return e.message
  }

  panic("it was accepted")
}

// Makes the calls at the same time, and returns their statuses in the same order. Inside
// `simulate`, they arrive in a different order on each run.
pub fn race(rivals: [Call]) -> List<Int> {
  tasks.map_index(rivals.size, i => Int(rivals[i].send().status()))
}
