// The routes for entering, reading and deleting datasheets.
import error
import json { Json }
import server/http { Anyone, NoLimit, Request, Response }
import server/rules
import server/verbs { Verbs }
import ./datasheets { Amplifier, Crystal, PartNumber }
import ./state { Catalog, Deletions, database }

pub fn add_routes(edit router: http.Router<()>) {
  router.write("PUT /crystals/:part", put_crystal)
  router.write("DELETE /crystals/:part", delete_crystal)
  router.read("GET /crystals/:part", show_crystal)
  router.read("GET /crystals", list_crystals)
  router.write("PUT /amplifiers/:part", put_amplifier)
  router.write("DELETE /amplifiers/:part", delete_amplifier)
  router.read("GET /amplifiers/:part", show_amplifier)
  router.read("GET /amplifiers", list_amplifiers)
}

// A datasheet as a client sees it.
data Entry<T> { part: Text, revision: Int, values: T }
Entry<T: Json> is Json

type PageSize = Int where 1 <= it <= 200
data Paging is http.Query { from: Text = "", limit: PageSize = 50 }

data Listing<T> { items: List<Entry<T>>, next: Text? }
Listing<T: Json> is Json { writes_null = true }

fn put_crystal(
  _: Anyone<NoLimit>,
  request: Request,
  part: PartNumber,
  values: Crystal,
) -> Response {
  database.write(
    request,
    rules.no_caller(),
    (state, _) => enter(edit state.crystals, state.deleted_crystals, part, values),
  )
}

fn delete_crystal(_: Anyone<NoLimit>, request: Request, part: PartNumber) -> Response {
  database.write(request, rules.no_caller(), (state, _) => {
    delete(edit state.crystals, edit state.deleted_crystals, part)
  })
}

fn show_crystal(_: Anyone, part: PartNumber) -> Entry<Crystal> {
  show(database.state().crystals, part)
}

fn list_crystals(_: Anyone, request: Request, paging: Paging) -> Listing<Crystal> {
  database.read(request, state => list(state.crystals, paging))
}

fn put_amplifier(
  _: Anyone<NoLimit>,
  request: Request,
  part: PartNumber,
  values: Amplifier,
) -> Response {
  database.write(
    request,
    rules.no_caller(),
    (state, _) => enter(edit state.amplifiers, state.deleted_amplifiers, part, values),
  )
}

fn delete_amplifier(_: Anyone<NoLimit>, request: Request, part: PartNumber) -> Response {
  database.write(request, rules.no_caller(), (state, _) => {
    delete(edit state.amplifiers, edit state.deleted_amplifiers, part)
  })
}

fn show_amplifier(_: Anyone, part: PartNumber) -> Entry<Amplifier> {
  show(database.state().amplifiers, part)
}

fn list_amplifiers(_: Anyone, request: Request, paging: Paging) -> Listing<Amplifier> {
  database.read(request, state => list(state.amplifiers, paging))
}

fn enter<T: Json + Copy + Equal + Owned>(
  edit catalog: Catalog<T>,
  deleted: Deletions,
  part: Str,
  values: T,
) -> Response {
  // The part's datasheet has the values that were entered, and no other part's is touched.
  claim catalog.get(part) is some(stored) and stored.values == values
  claim every other: Text {
    other == part or catalog.get(other) == (old catalog).get(other)
  }

  current = catalog.get(part)
  sheet = datasheets.revised(current, deleted.get(part), values)
  if current != sheet { catalog.put(part, sheet) }
  status: u16 = if current is none { 201 } else { 200 }
  http.json_of(status, Entry { part, revision: sheet.revision, values })
}

fn delete<T: Copy + Equal + Owned>(
  edit catalog: Catalog<T>,
  edit deleted: Deletions,
  part: Str,
) -> Response {
  // It's refused just if there's no such part. Either way there's none afterward.
  claim succeeds == (old catalog).has(part)
  claim not catalog.has(part)

  // No other part is touched.
  claim every other: Text {
    other == part
      or (catalog.get(other) == (old catalog).get(other)
        and deleted.get(other) == (old deleted).get(other))
  }

  sheet = error.found(catalog.get(part))
  catalog.remove(part)
  deleted.put(part, sheet.revision)
  http.empty(204)
}

fn show<T: Copy + Owned>(catalog: Catalog<T>, part: Str) -> Entry<T> {
  sheet = error.found(catalog.get(part))
  Entry { part, revision: sheet.revision, values: sheet.values }
}

fn list<T: Copy + Owned>(catalog: Catalog<T>, paging: Paging) -> Listing<T> {
  page = catalog.all().page(paging.from, paging.limit, (part, sheet) => {
    some(Entry { part, revision: sheet.revision, values: sheet.values })
  })

  Listing { items: page.items, next: page.next }
}
