// Inputs that a handler reads from a request.
import error
import json { Json }
import server/http

// Of a player, a team, a formation or a window.
pub type Name = Text where it.char_count() <= 100 and not it.is_blank(), "needs 1 to 100 characters"

// Unlike a Name, this may be all spaces.
pub type AccountName = Text where 1 <= it.char_count() <= 100

// A write that didn't read its body would go ahead whatever that asked for. So a handler that has
// no use for one takes a NoBody, which accepts only none or an empty JSON object.
pub data NoBody {}

data EmptyObject is Json {}

pub NoBody is http.Input {
  source = :body
  fn read(request: http.Request, _name: Str) -> NoBody {
    // This reads the raw body, so that it can accept an empty one and say what's wrong with any
    // other. An input of our own can only do that through the opt-out `any_sent`. That gives up the
    // check of a parameter's name against the route, and this reads no parameter.
    sent = request.any_sent().body()
    if not sent.is_empty() {
      _ = json.decode_strict<EmptyObject>(sent) catch _ {
        fail error.bad_request("This request takes no body.")
      }
    }

    NoBody {}
  }
}
