// The route that lists held pieces. For those that were delivered, it's the recall list.
import json { Json }
import server/http { Request, SignedIn }
import server/store { Page }
import server/verbs { Verbs }
import ./access
import ./accounts
import ./hold_search
import ./paging { OfStatus, Paging, Whereabouts }
import ./state { database, State }

pub fn add_routes(edit router: http.Router<Text>) { router.read("GET /holds", list) }

data HeldPiece is Json { id: Text, customer: Text? }
data HeldPieces is Json { pieces: List<HeldPiece>, next: Text? }

fn list(caller: SignedIn<Text>, request: Request, wanted: Paging, of: OfStatus) -> HeldPieces {
  (found, next) = database.read(request, state => {
    access.permit(state, caller.id, :see_mill)
    page = page_of(state, of.status, wanted)
    (page.items.map(id => (copy id, state.piece(id).customer())), page.next)
  })

  pieces = found.map(((id, customer)) => {
    HeldPiece { id, customer: customer.map(member => accounts.name_of(member)) }
  })

  HeldPieces { pieces, next }
}

fn page_of(state: State, status: Whereabouts, wanted: Paging) -> Page<Text> {
  held = hold_search.held_pieces(state, status.name)
  var ids = held.keys().filter(id => wanted.cursor < id).sorted()
  if ids.size <= wanted.limit { return Page { items: ids, next: none } }
  ids.truncate(wanted.limit)
  Page { next: ids.last(), items: ids }
}
