// A write that didn't read its body would go ahead whatever that asked for. So a handler that has
// no use for one takes a NoBody, which accepts only none or an empty JSON object.
import error
import json { Json }
import server/http

pub data NoBody {}

data EmptyObject is Json {}

pub NoBody is http.Input {
  source = :body
  fn read(request: http.Request, _name: Str) -> NoBody {
    sent = request.any_sent().body()
    if not sent.is_empty() {
      _ = json.decode_strict<EmptyObject>(sent) catch _ {
        fail error.bad_request("This request takes no body.")
      }
    }

    NoBody {}
  }
}
