// The routes by which metallurgists declare kinds of test, and the processes that invalidate them.
import error
import json { Json }
import server/http { Later, Request, Response, SignedIn }
import server/verbs { Verbs }
import ./access
import ./query { Strict }
import ./state { database, Kind, MillProcess, Name, State }

pub fn add_routes(edit router: http.Router<Text>) {
  router.read("GET /catalog", show)
  router.write("PUT /kinds/:name", declare_kind)
  router.write("PUT /processes/:name", declare_process)
}

// A misspelled kind would be one that no process invalidates.
pub fn check_kind(state: State, kind: Str) {
  if not state.kinds.has(kind) {
    fail error.new(422, "that kind of test hasn't been declared", code: "unknown_kind")
  }
}

data KindView is Json { name: Text, required: Bool }
data ProcessView is Json { name: Text, invalidates: List<Name> }
data Catalog is Json { kinds: List<KindView>, processes: List<ProcessView> }

data NoQuery is http.Query {}

fn show(caller: SignedIn<Text>, request: Request, sent: Later<NoQuery>) -> Catalog {
  query = Strict(request, sent)
  database.read(request, state => {
    access.permit(state, caller.id, :see_mill)
    _ = query.checked()
    kinds = state.kinds.all().to_list()
    processes = state.processes.all().to_list()
    Catalog {
      kinds: kinds.map(((name, kind)) => KindView { name, required: kind.is_required }),
      processes: processes.map(((name, it)) => ProcessView { name, invalidates: it.invalidates }),
    }
  })
}

data NewKind is Json { required: Bool }

fn declare_kind(caller: SignedIn<Text>, request: Request, name: Name, new: NewKind) -> Response {
  database.write(request, caller, (state, tx) => {
    access.permit(state, tx.user_id, :declare)
    state.kinds.put(name, Kind { is_required: new.required })
    http.json_of(200, KindView { name, required: new.required })
  })
}

data NewProcess is Json { invalidates: List<Name> }

fn declare_process(
  caller: SignedIn<Text>,
  request: Request,
  name: Name,
  new: NewProcess,
) -> Response {
  database.write(request, caller, (state, tx) => {
    access.permit(state, tx.user_id, :declare)
    for kind in new.invalidates { check_kind(state, kind) }
    state.processes.put(name, MillProcess { invalidates: new.invalidates })
    http.json_of(200, ProcessView { name, invalidates: new.invalidates })
  })
}
