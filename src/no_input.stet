// For a request whose path says all that it asks. A handler that didn't take a `NoInput` would
// ignore whatever else was sent, such as `dry_run`, and act for good.
import error
import json { Json }
import server/http

pub type NoInput {}

data EmptyObject is Json {}

pub NoInput is http.Input {
  source = :request

  fn read(request: http.Request, _name: Str) -> NoInput {
    (_, query) = request.target().cut('?')
    if query is some(text) and not text.is_empty() {
      fail error.bad_request("this request takes no query parameters")
    }

    body = request.any_sent().body()
    if not body.is_empty() {
      _ = json.decode_strict<EmptyObject>(body) catch _ {
        fail error.bad_request("this request takes no body, or an empty JSON object")
      }
    }

    NoInput {}
  }
}
