// The routes for entering and reading datasheets.
import json { Json }
import server/http { Anyone, NoLimit, Request, Response }
import server/rules
import server/verbs { Verbs }
import ./datasheets { Crystal, PartNumber }
import ./state { Catalog, database }

pub fn add_routes(edit router: http.Router<()>) { router.write("PUT /crystals/:part", put_crystal) }

// A datasheet as a client sees it.
data Entry<T> { part: Text, revision: Int, values: T }
Entry<T: Json> is Json

fn put_crystal(
  _: Anyone<NoLimit>,
  request: Request,
  part: PartNumber,
  values: Crystal,
) -> Response {
  database.write(request, rules.no_caller(), (state, _) => enter(edit state.crystals, part, values))
}

fn enter<T: Json + Copy + Equal + Owned>(
  edit catalog: Catalog<T>,
  part: Str,
  values: T,
) -> Response {
  current = catalog.get(part)
  sheet = datasheets.revised(current, values)
  if current != sheet { catalog.put(part, sheet) }
  status: u16 = if current is none { 201 } else { 200 }
  http.json_of(status, Entry { part, revision: sheet.revision, values })
}
