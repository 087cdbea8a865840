// If-Match and If-None-Match, on a request for one datasheet.
import error
import server/http { Request }

// No revision's number stands for other values, so it serves as a strong ETag.
pub fn version(revision: Int) -> http.Version { http.Version { tag: "{revision}" } }

// Fails with 412 if the request's conditions refuse a part that's at `revision`, which is none if
// there's no such part. A write has to call this inside its change.
pub fn check(request: Request, revision: Int?) -> http.ConditionalResult {
  // Datasheets have no dates, but the library would refuse a new one for If-Unmodified-Since alone.
  if request.header_bytes("if-match") is none and request.header_bytes("if-none-match") is none {
    return :full
  }

  outcome = request.check_preconditions(revision.map(version))
  if outcome is :precondition_failed {
    fail error.new(
      412,
      "the request's condition doesn't hold for this part",
      code: "precondition_failed",
    )
  }

  outcome
}
