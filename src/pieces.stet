// The routes that show pieces. A customer learns nothing of where theirs came from, since that
// leads to other customers' pieces.
import error
import json { Json }
import server/http { Later, Request, Response, SignedIn }
import server/verbs { Verbs }
import ./access
import ./accounts
import ./fraction { Fraction }
import ./paging { Paging }
import ./query { Strict }
import ./span { Span }
import ./state { database, Name, Piece, Step }

pub fn add_routes(edit router: http.Router<Text>) {
  router.read("GET /me/pieces", list_own)
  router.read("GET /pieces", list)
  router.read("GET /pieces/:id", show)
}

data OwnPiece is Json { id: Text, length: Fraction }
data OwnPieces is Json { pieces: List<OwnPiece>, next: Text? }

fn list_own(caller: SignedIn<Text>, request: Request, sent: Later<Paging>) -> OwnPieces {
  wanted = Strict(request, sent).checked()  // No role gets 403 here.
  database.read(request, state => {
    rows = state.pieces.all_with_key(it => it.customer, caller.id)
    page = rows.page(wanted.cursor, wanted.limit, (id, piece) => {
      OwnPiece { id, length: piece.placement.length }
    })

    OwnPieces { pieces: page.items, next: page.next }
  })
}

data PieceView is Json {
  id: Text,
  length: Fraction,
  status: Text,
  into: List<Name>?,
  customer: Text?,
  slab: Text,
  on_slab: Span,
  reversed: Bool,
  made_by: Step?,
  recorded_by: Text,
  recorded_at: Moment,
}

fn view(id: Str, piece: Piece) -> PieceView {
  PieceView {
    id,
    length: piece.placement.length,
    status: state.status_name(piece.status),
    into: if piece.status is :processed(children) { children } else { none },
    customer: piece.customer().map(customer => accounts.name_of(customer)),
    slab: piece.slab,
    on_slab: piece.placement.on_slab(),
    reversed: piece.placement.is_reversed(),
    made_by: piece.made_by,
    recorded_by: accounts.name_of(piece.recorded.by),
    recorded_at: piece.recorded.at,
  }
}

data Pieces is Json { pieces: List<PieceView>, next: Text? }

fn list(caller: SignedIn<Text>, request: Request, sent: Later<Paging>) -> Pieces {
  query = Strict(request, sent)
  page = database.read(request, state => {
    access.permit(state, caller.id, :see_mill)
    wanted = query.checked()
    state.pieces.all().page(wanted.cursor, wanted.limit, (id, piece) => (copy id, copy piece))
  })

  Pieces { pieces: page.items.map(((id, piece)) => view(id, piece)), next: page.next }
}

fn show(caller: SignedIn<Text>, request: Request, id: Str) -> PieceView {
  piece = database.read(request, state => {
    access.permit(state, caller.id, :see_mill)
    error.found(state.pieces.get(id))
  })

  view(id, piece)
}
