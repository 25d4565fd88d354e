// The drawings for one chair.
import server/http { Request, SignedIn }
import server/verbs { Verbs }
import ./file_set { FileSet }
import ./history { Name, Serial }
import ./spares
import ./state { database, State }
import ./walk

pub fn add_routes(edit router: http.Router<Text>) {
  // The largest mechanism takes about 400 ms, which is over the usual limit.
  router.with(http.Options { cpu: 5s }, group => {
    group.read("GET /units/:serial/as-built", as_built)
    group.read("GET /units/:serial/as-repaired", as_repaired)
    group.read("GET /units/:serial/spares", newest_spares)
  })
}

fn as_built(_: SignedIn<Text>, request: Request, serial: Serial) -> FileSet {
  database.read(request, state => {
    mechanism = state.mechanism_of(serial)
    pieces = walk.as_built(state.catalog, mechanism, serial) catch refusal {
      fail refusal.to_error()
    }

    FileSet(state.catalog, serial, pieces)
  })
}

fn as_repaired(_: SignedIn<Text>, request: Request, serial: Serial) -> FileSet {
  database.read(request, state => FileSet(state.catalog, serial, fitted_now(state, serial)))
}

fn newest_spares(_: SignedIn<Text>, request: Request, serial: Serial) -> FileSet {
  database.read(request, state => {
    FileSet(state.catalog, serial, spares.for_pieces(state.catalog, fitted_now(state, serial)))
  })
}

fn fitted_now(state: State, serial: Serial) -> List<walk.Piece> {
  mechanism = state.mechanism_of(serial)
  swaps = state.service_log.swaps_in(serial)
  walk.as_repaired(state.catalog, mechanism, serial, swaps) catch refusal {
    fail refusal.to_error()
  }
}
