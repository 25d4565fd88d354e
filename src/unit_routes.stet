// The drawings for one chair.
import error
import server/http { Request, SignedIn }
import server/verbs { Verbs }
import ./file_set { FileSet }
import ./history { Name, Serial }
import ./state { database, State }
import ./walk

pub fn add_routes(edit router: http.Router<Text>) {
  router.read("GET /units/:serial/as-built", as_built)
}

fn mechanism_of(state: State, serial: Serial) -> Name {
  state.production.mechanism_of(serial) else fail error.not_found("No run has that serial number.")
}

fn as_built(_: SignedIn<Text>, request: Request, serial: Serial) -> FileSet {
  database.read(request, state => {
    mechanism = mechanism_of(state, serial)
    pieces = walk.as_built(state.catalog, mechanism, serial) catch refusal {
      fail refusal.to_error()
    }

    FileSet(state.catalog, serial, pieces)
  })
}
