// What the responses of every report, sheet and page have in common.
import server/http { Response }

// A copy that a browser or a proxy kept could outlast a revision.
pub fn never_stored(take response: Response) -> Response {
  response.header("cache-control", "no-store")
}
