// The lemmas behind privacy.stet's claim about lists.
part of listing

pub spec fn is_same_piece(one: State, other: State, id: Text) -> Bool {
  one.pieces.row(id)?.placement == other.pieces.row(id)?.placement and every file_id: Text {
    identical(file_of(one, id, file_id), file_of(other, id, file_id))
  }
}

// A piece's placement and files leave no choice in what a page has.
pub proof fn pages_agree(
  one: State,
  other: State,
  id: Text,
  wanted: Paging,
  page: FileList,
  twin: FileList,
) {
  require is_same_piece(one, other, id)
  require page.is_page_of(one, id, wanted), twin.is_page_of(other, id, wanted)
  claim identical(page, twin)

  ids_agree(one, id, wanted, page, twin, min(page.files.size, twin.files.size))
  is_no_shorter(one, id, wanted, page, twin)
  is_no_shorter(one, id, wanted, twin, page)
}

spec fn start_alike(page: FileList, twin: FileList, count: Int) -> Bool {
  count <= page.files.size
    and count <= twin.files.size
    and every i in 0..count { page.files[i].id == twin.files[i].id }
}

proof fn ids_agree(
  state: State,
  id: Text,
  wanted: Paging,
  page: FileList,
  twin: FileList,
  count: Int,
) {
  require page.is_page_of(state, id, wanted), twin.is_page_of(state, id, wanted)
  require 0 <= count <= page.files.size, count <= twin.files.size
  decreases count
  claim start_alike(page, twin, count)

  if count == 0 { return }
  ids_agree(state, id, wanted, page, twin, count - 1)
  skips_nothing(state, id, wanted, page, twin, count - 1)
  skips_nothing(state, id, wanted, twin, page, count - 1)
}

proof fn is_no_shorter(state: State, id: Text, wanted: Paging, page: FileList, twin: FileList) {
  require page.is_page_of(state, id, wanted), twin.is_page_of(state, id, wanted)
  require start_alike(page, twin, min(page.files.size, twin.files.size))
  claim page.files.size >= twin.files.size
}

// If two pages are alike up to a point and one goes on, the other goes on too, with no later file.
proof fn skips_nothing(
  state: State,
  id: Text,
  wanted: Paging,
  page: FileList,
  twin: FileList,
  at: Int,
) {
  require page.is_page_of(state, id, wanted), twin.is_page_of(state, id, wanted)
  require 0 <= at < twin.files.size, start_alike(page, twin, at)
  claim at < page.files.size and page.files[at].id <= twin.files[at].id

  file = twin.files[at]
  prove file_of(state, id, file.id) is not none and wanted.cursor < file.id
  prove every i in 0..at { page.files[i].id < file.id }
}
