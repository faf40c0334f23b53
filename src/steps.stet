// The routes by which operators record what happens to steel.
import json { Json }
import server/http { Request, Response, SignedIn }
import server/verbs { Verbs }
import ./access
import ./placement { Length }
import ./processing { Work }
import ./releases { ends_releases }
import ./state { database, Name }

pub fn add_routes(edit router: http.Router<Text>) {
  router.write("POST /slabs", add_slab)
  router.write("POST /pieces/:id/roll", roll)
  router.write("POST /pieces/:id/rewind", rewind)
  router.write("POST /pieces/:id/treat", treat)
  router.write("POST /pieces/:id/cut", cut)
  router.write("POST /pieces/:id/deliver", deliver)
  router.write("POST /pieces/:id/scrap", scrap)
  router.with(ends_releases, group => group.write("POST /pieces/:id/undo", undo))
  router.write("DELETE /slabs/:id", remove_slab)
}

data NewPiece is Json { id: Name, length: Length }

fn add_slab(caller: SignedIn<Text>, request: Request, slab: NewPiece) -> Response {
  database.write(request, caller, (state, tx) => {
    access.permit(state, tx.user_id, :process)
    processing.add_slab(edit state, tx, slab.id, slab.length)
    http.json_of(201, slab)
  })
}

data Rolling is Json { process: Name, into: Name, length: Length }

fn roll(caller: SignedIn<Text>, request: Request, id: Str, step: Rolling) -> Response {
  record(caller, request, id, step.process, :roll(step.length), [step.into])
}

data SameLength is Json { process: Name, into: Name }

fn rewind(caller: SignedIn<Text>, request: Request, id: Str, step: SameLength) -> Response {
  record(caller, request, id, step.process, :rewind, [step.into])
}

fn treat(caller: SignedIn<Text>, request: Request, id: Str, step: SameLength) -> Response {
  record(caller, request, id, step.process, :treat, [step.into])
}

type Parts = List<NewPiece> where 2 <= it.size <= 1_000, "must have 2 to 1,000 pieces"
data Cutting is Json { process: Name, into: Parts }

fn cut(caller: SignedIn<Text>, request: Request, id: Str, step: Cutting) -> Response {
  lengths = step.into.map(part => part.length)
  record(caller, request, id, step.process, :cut(lengths), step.into.map(part => part.id))
}

data Made is Json { pieces: List<NewPiece> }

fn record(
  caller: SignedIn<Text>,
  request: Request,
  id: Str,
  process: Name,
  work: Work,
  new_ids: [Name],
) -> Response {
  database.write(request, caller, (state, tx) => {
    access.permit(state, tx.user_id, :process)
    processing.record_step(edit state, tx, id, process, work, new_ids)
    pieces =
      new_ids.map(new_id => NewPiece { id: new_id, length: state.piece(new_id).placement.length })
    http.json_of(201, Made { pieces })
  })
}

data Delivery is Json { customer: Text }

fn deliver(caller: SignedIn<Text>, request: Request, id: Str, delivery: Delivery) -> Response {
  database.write(request, caller, (state, tx) => {
    access.permit(state, tx.user_id, :process)
    processing.deliver(edit state, tx, id, delivery.customer)
    http.empty(204)
  })
}

fn scrap(caller: SignedIn<Text>, request: Request, id: Str) -> Response {
  database.write(request, caller, (state, tx) => {
    access.permit(state, tx.user_id, :process)
    processing.scrap(edit state, id)
    http.empty(204)
  })
}

fn undo(caller: SignedIn<Text>, request: Request, id: Str) -> Response {
  database.write(request, caller, (state, tx) => {
    access.permit(state, tx.user_id, :process)
    processing.undo(edit state, id)
    http.empty(204)
  })
}

fn remove_slab(caller: SignedIn<Text>, request: Request, id: Str) -> Response {
  database.write(request, caller, (state, tx) => {
    access.permit(state, tx.user_id, :process)
    processing.remove_slab(edit state, id)
    http.empty(204)
  })
}
