// A cursor says where a list goes on. A page gives one as `next`, and a client sends it back as
// `from`. The store's own cursors aren't used, since it takes a bad one for the first page's.
import error
import ./datasheets { Kind, PartValues }
import ./state { Catalog }

// Returns the cursor of a page that ends at this part, as in "crystals~X16".
pub fn after(kind: Kind, part: Str) -> Text { prefix(kind) + part }

// No part number has a tilde.
fn prefix(kind: Kind) -> Text { "{kind.plural}~" }

// Returns none for the first page. Fails with 400 if no page of this list could have given `from`.
pub fn last_part_listed<T: PartValues>(catalog: Catalog<T>, from: Str) -> Text? {
  if from == "" { return none }
  if from.strip_prefix(prefix(T.kind)) is some(part) and could_end_page(catalog, part) {
    return part
  }

  fail error.with_field(error.bad_request("it must be a next that this list gave"), "from")
}

// A page only has a `next` if its last part is followed by another. Either may have been deleted
// since, but the record of that is kept for good.
fn could_end_page<T: PartValues>(catalog: Catalog<T>, part: Str) -> Bool {
  has_existed = catalog.datasheets.has(part) or catalog.deletions.has(part)
  has_had_follower = catalog.datasheets.all().after(part).limit(1).count() > 0
    or catalog.deletions.all().after(part).limit(1).count() > 0
  has_existed and has_had_follower
}
