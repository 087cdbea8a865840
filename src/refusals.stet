// The 404s that say which part is unknown. An error's own message is logged, so it can't hold what
// a client wrote, and the part number goes beside it.
import error
import json { Json }
import server/http { Request, Response }
import ./datasheets { Kind }

pub fn unknown_part(kind: Kind, part: Str) -> error.Error {
  error.with_sentence(error.new(404, code: "unknown_{kind}"), `there's no {kind} {part}`, [
    ("kind", kind.name),
    ("part", part),
  ])
}

data UnknownPart is Json { error: Text, message: Text, part: Text }

// Makes the response for every failure.
pub fn respond(request: Request, failure: error.Error) -> Response {
  some((sentence, [("kind", kind), ("part", part)])) =
    failure.sentence() else return http.coded_errors(request, failure)

  message = sentence.replace(`{kind}`, kind).replace(`{part}`, part)
  http.json(404, json.encode(UnknownPart { error: failure.client_code(), message, part }))
}
