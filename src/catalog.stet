// The routes for entering, reading, listing and deleting datasheets.
import error
import json { Json }
import server/http { Anyone, NoLimit, Request, Response }
import server/rules
import server/verbs { Verbs }
import ./conditions
import ./cursors
import ./datasheets { Amplifier, Crystal, Datasheet, PartNumber, PartValues }
import ./state { Catalog, database }

pub fn add_routes(edit router: http.Router<()>) {
  router.write("PUT /crystals/:part", put_crystal)
  router.write("DELETE /crystals/:part", delete_crystal)
  router.read("GET /crystals/:part", show_crystal)
  router.read("GET /crystals", list_crystals)
  router.write("PUT /amplifiers/:part", put_amplifier)
  router.write("DELETE /amplifiers/:part", delete_amplifier)
  router.read("GET /amplifiers/:part", show_amplifier)
  router.read("GET /amplifiers", list_amplifiers)
}

// A datasheet as a client sees it.
data Entry<T> { part: Text, revision: Int, values: T }
Entry<T: Json> is Json

fn entry<T: PartValues>(take part: Text, sheet: Datasheet<T>) -> Entry<T> {
  Entry { part, revision: sheet.revision, values: sheet.values }
}

type PageSize = Int where 1 <= it <= 200
data Paging is http.Query { from: Text = "", limit: PageSize = 50 }

data Listing<T> { items: List<Entry<T>>, next: Text? }
Listing<T: Json> is Json { writes_null = true }

fn put_crystal(
  _: Anyone<NoLimit>,
  request: Request,
  part: PartNumber,
  values: Crystal,
) -> Response {
  database.write(request, rules.no_caller(), (state, _) => {
    enter(request, edit state.crystals, part, values)
  })
}

fn delete_crystal(_: Anyone<NoLimit>, request: Request, part: PartNumber) -> Response {
  database.write(request, rules.no_caller(), (state, _) => {
    delete(request, edit state.crystals, part)
  })
}

fn show_crystal(_: Anyone, request: Request, part: PartNumber) -> Response {
  show(request, database.state().crystals, part)
}

fn list_crystals(_: Anyone, request: Request, paging: Paging) -> Listing<Crystal> {
  database.read(request, state => list(state.crystals, paging))
}

fn put_amplifier(
  _: Anyone<NoLimit>,
  request: Request,
  part: PartNumber,
  values: Amplifier,
) -> Response {
  database.write(request, rules.no_caller(), (state, _) => {
    enter(request, edit state.amplifiers, part, values)
  })
}

fn delete_amplifier(_: Anyone<NoLimit>, request: Request, part: PartNumber) -> Response {
  database.write(request, rules.no_caller(), (state, _) => {
    delete(request, edit state.amplifiers, part)
  })
}

fn show_amplifier(_: Anyone, request: Request, part: PartNumber) -> Response {
  show(request, database.state().amplifiers, part)
}

fn list_amplifiers(_: Anyone, request: Request, paging: Paging) -> Listing<Amplifier> {
  database.read(request, state => list(state.amplifiers, paging))
}

fn enter<T: PartValues>(
  request: Request,
  edit catalog: Catalog<T>,
  part: Str,
  values: T,
) -> Response {
  // It goes ahead just if the request's conditions hold for the datasheet that it replaces.
  claim succeeds
    == (conditions.check(request, (old catalog).datasheets.get(part)?.revision) returned _)
  claim if fails {
    conditions.check failed _ and catalog.datasheets.get(part) == (old catalog).datasheets.get(part)
  }

  // The part's datasheet then has the values that were entered. No other part's is touched.
  claim if succeeds {
    catalog.datasheets.get(part) is some(stored) and stored.values == values
  }

  claim every other: Text {
    other == part or catalog.datasheets.get(other) == (old catalog).datasheets.get(other)
  }

  // Nor is the record of any deletion.
  claim every deleted: Text {
    catalog.deletions.get(deleted) == (old catalog).deletions.get(deleted)
  }

  current = catalog.datasheets.get(part)
  _ = conditions.check(request, current?.revision)
  sheet = datasheets.revised(current, catalog.deletions.get(part), values)
  if current != sheet { catalog.datasheets.put(part, sheet) }
  status: u16 = if current is none { 201 } else { 200 }
  http.json_of(status, entry(part, sheet))
}

fn delete<T: PartValues>(request: Request, edit catalog: Catalog<T>, part: Str) -> Response {
  // It goes ahead just if the part is there, and the request's conditions hold for its datasheet.
  claim succeeds
    == ((old catalog).datasheets.get(part) is some(was)
      and conditions.check(request, some(was.revision)) returned _)
  claim if fails {
    not (old catalog).datasheets.has(part) or conditions.check failed _
  }

  claim if succeeds {
    not catalog.datasheets.has(part)
  } else {
    catalog.datasheets.get(part) == (old catalog).datasheets.get(part)
      and catalog.deletions.get(part) == (old catalog).deletions.get(part)
  }

  // No other part is touched.
  claim every other: Text {
    other == part
      or (catalog.datasheets.get(other) == (old catalog).datasheets.get(other)
        and catalog.deletions.get(other) == (old catalog).deletions.get(other))
  }

  sheet = error.found(catalog.datasheets.get(part))
  _ = conditions.check(request, sheet.revision)
  catalog.datasheets.remove(part)
  catalog.deletions.put(part, sheet.revision)
  http.empty(204)
}

fn show<T: PartValues>(request: Request, catalog: Catalog<T>, part: Str) -> Response {
  sheet = error.found(catalog.datasheets.get(part))
  response = if conditions.check(request, sheet.revision) is :not_modified {
    http.empty(304)
  } else {
    http.json_of(200, entry(part, sheet))
  }

  // The server only adds its own cache-control to the 200, and a 304 has to have the same.
  response
    .header("etag", conditions.version(sheet.revision).etag())
    .header("cache-control", "private")
}

fn list<T: PartValues>(catalog: Catalog<T>, paging: Paging) -> Listing<T> {
  remaining = catalog.datasheets.all().after(cursors.last_part_listed(catalog, paging.from))
  page = remaining.page("", paging.limit, (part, sheet) => some(entry(part, sheet)))
  next = page.next.map(_ => cursors.after(T.kind, page.items[page.items.size - 1].part))
  Listing { items: page.items, next }
}
