// Keeps a burst of large requests to one project from taking all of the database's connections,
// which each would hold while it waited for the project's turn.
import error
import server/http { Order }
import server/slots

// The requests to one path that may run at once. The rest wait here, without a connection.
const at_once = 4

pub data ByProject {}

pub ByProject is Order<Text> {
  fn answer(self, edit arrived: http.Arrived<Text>, steps: http.OrderSteps<Text>) -> http.Response {
    // A stranger is refused anyway, and mustn't be able to take a place.
    path = Text(arrived.request().path)
    is_queued = arrived.request().method == "POST"
      and path.starts_with("/projects/")
      and arrived.caller() is not none

    if not is_queued { return http.UsualOrder {}.answer(edit arrived, steps) }
    slots.run_when_free(path, () => at_once, forever, () => {
      http.UsualOrder {}.answer(edit arrived, steps)
    }) else fail error.new(503)
  }
}
