// The route that lists held pieces. For those that were delivered, it's the recall list.
import format { Flat }
import json { Json }
import server/http { Later, Request, SignedIn }
import server/store { Page }
import server/verbs { Verbs }
import ./access
import ./accounts
import ./hold_search
import ./paging { Paging }
import ./query { Strict }
import ./state { database, Whereabouts }

pub fn add_routes(edit router: http.Router<Text>) { router.read("GET /holds", list) }

data HeldPiece is Json { id: Text, customer: Text? }
data HeldPieces is Json { pieces: List<HeldPiece>, next: Text? }

data HoldsQuery is http.Query { paging: Flat<Paging>, status: Whereabouts = :in_stock }

fn list(caller: SignedIn<Text>, request: Request, sent: Later<HoldsQuery>) -> HeldPieces {
  query = Strict(request, sent)
  (found, next) = database.read(request, state => {
    access.permit(state, caller.id, :see_mill)
    HoldsQuery { paging, status } = query.checked()
    page = page_of(hold_search.held_pieces(state, status), paging.value)
    (page.items.map(id => (copy id, state.piece(id).customer())), page.next)
  })

  pieces = found.map(((id, customer)) => {
    HeldPiece { id, customer: customer.map(member => accounts.name_of(member)) }
  })

  HeldPieces { pieces, next }
}

fn page_of(held: Set<Text>, wanted: Paging) -> Page<Text> {
  claim every i in 0..result.items.size {
    held.has(result.items[i])
      and wanted.cursor < result.items[i]
      and every earlier in 0..i { result.items[earlier] < result.items[i] }
  }

  // It leaves out none between the cursor and `next`.
  claim every id in held {
    if wanted.cursor < id {
      result.items.has(id) or (result.next is some(next) and next < id)
    }
  }

  // There's a `next` only if the page is full, and another piece follows.
  claim result.items.size <= wanted.limit
  claim if result.next is some(next) {
    result.items.size == wanted.limit
      and result.items.last() == next
      and any id in held { next < id }
  }

  var ids = held.keys().filter(id => wanted.cursor < id).sorted()
  if ids.size <= wanted.limit { return Page { items: ids, next: none } }
  ids.truncate(wanted.limit)
  Page { next: ids.last(), items: ids }
}
