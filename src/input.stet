// What the parts of a trainer's script have in common.
import error

// A 400 that says which field of the request is wrong.
pub fn invalid(field: Str, take reason: error.Sentence) -> error.Error {
  error.with_field(error.bad_request(reason), field)
}
