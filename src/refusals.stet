// The 404s that say which part is unknown.
import error
import json { Json }
import server/http { Request, Response }
import ./datasheets { Kind }

data UnknownPart is Json { error: Text, message: Text, part: Text }

// An error's own message is logged, so it can't hold a part number that a client wrote. Its
// attachments aren't, so the response's whole body travels to `respond` in one with this name.
const body_attachment = "UnknownPart"

pub fn unknown_part(kind: Kind, part: Str) -> error.Error {
  failure = error.new(404, code: "unknown_{kind}")
  body = UnknownPart { error: failure.client_code(), message: "there's no {kind} {part}", part }
  error.with_attachment(failure, body_attachment, json.encode(body).into_bytes())
}

// Makes the response for every failure.
pub fn respond(request: Request, failure: error.Error) -> Response {
  for (name, body) in failure.attachments() {
    if name == body_attachment {
      return http.json(404, body.utf8() else panic("JSON is text"))
    }
  }

  http.coded_errors(request, failure)
}
