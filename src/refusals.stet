// How a request is refused for one of its values, in a form, a JSON body or an address.
import error

pub fn bad_field(name: Str, take reason: error.Sentence) -> error.Error {
  error.with_field(error.bad_request(reason, code: "bad_field"), name)
}
