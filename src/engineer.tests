// What an engineer does and reads, for the tests that run the server.
import json
import server/scenarios { Reply, anonymous }
import ./datasheets { Amplifier, Crystal, Kind }

pub fn path_of(kind: Kind, part: Str) -> Text { "/{kind.name}s/{part}" }

pub fn put_crystal(part: Str, values: Crystal) -> Reply {
  anonymous().put("/crystals/{part}", json.encode(values))
}

pub fn put_amplifier(part: Str, values: Amplifier) -> Reply {
  anonymous().put("/amplifiers/{part}", json.encode(values))
}

pub fn parts_in(listing: Reply) -> List<Text> {
  List.filled_by(listing.int_at("items.size"), i => listing.text_at("items.{i}.part"))
}

// Returns the text of each cell in each row of a comparison, apart from its headings.
pub fn rows_of(page: Reply) -> List<List<Text>> {
  page.body.split_text("<tr>").list()[2..].map(row => {
    row.split_text("<td")
      .list()[1..]
      .map(cell => Text(cell.cut_text("</").0.cut_last('>').1 else panic("a cell has a tag")))
  })
}

// Returns where each row of a comparison links to.
pub fn sheet_links(page: Reply) -> List<Text> {
  page.body.split_text(`<td><a href="`)
    .list()[1..]
    .map(rest => rest.cut('"').0.replace("&amp;", "&"))
}

// `fields` is written as in "margin=28.19 passes=true".
pub fn expect_report(path: Str, fields: Str) {
  report = anonymous().get("/pairs/{path}")
  expect fields.words()
      .map(field => {
        name = field.cut('=').0
        "{name}={report.json_at(name)}"
      })
      .join(" ")
    == fields
}

pub fn delete_part(path: Str) {
  reply = anonymous().delete(path)
  expect reply.status() == 204 and reply.body == ""
}

// Enters a new part with another's values.
pub fn enter_like(path: Str, other: Str) {
  expect anonymous().put(path, anonymous().get(other).json_at("values")).status() == 201
}

// Checks both lists, and the first page.
pub fn expect_parts(crystals: [Text], amplifiers: [Text]) {
  expect parts_in(anonymous().get("/crystals")) == crystals
  expect parts_in(anonymous().get("/amplifiers")) == amplifiers
  offered =
    anonymous().get("/").body.split_text("<option>").list()[1..].map(rest => Text(rest.cut('<').0))
  expect offered == crystals + amplifiers
}

pub fn file_name(sheet: Reply) -> Text {
  sheet.header("content-disposition").split('"').get(1) else panic("the name is in quotes")
}
