// Registering production runs.
import error
import json { Json }
import server/http { Created, Reply, Request, Response, SignedIn }
import server/verbs { Verbs }
import ./access { Designer }
import ./history { Name, Serial }
import ./paging { Paging }
import ./production { Run }
import ./state { database }

pub fn add_routes(edit router: http.Router<Text>) {
  router.read("GET /runs", list)
  router.write("POST /runs", add)
  router.write("DELETE /runs/:serial", remove)
}

data RunView is Json { first_serial: Serial, last_serial: Serial, mechanism: Name }
  where first_serial <= last_serial, "a run can't end before it starts"

data RunList is Json { runs: List<RunView>, next: Text? }

fn list(_: SignedIn<Text>, request: Request, paging: Paging) -> RunList {
  database.read(request, state => {
    page = state.production.runs.all().page(paging.from, paging.limit, (first_serial, run) => {
      RunView { first_serial, last_serial: run.last_serial, mechanism: run.mechanism }
    })

    RunList { runs: page.items, next: page.next }
  })
}

fn add(designer: Designer, request: Request, new: RunView) -> Response {
  database.write(request, designer.caller, (state, _) => {
    run = Run { last_serial: new.last_serial, mechanism: new.mechanism }
    state.production.add_run(new.first_serial, run) catch refusal { fail refusal.to_error() }
    Created(new).respond()
  })
}

// `serial` is the run's first. Its chairs' repairs stay, for the run that's added in its place.
fn remove(designer: Designer, request: Request, serial: Serial) -> Response {
  database.write(request, designer.caller, (state, _) => {
    if not state.production.runs.has(serial) { fail error.not_found() }

    state.production.remove_run(serial)
    http.empty(204)
  })
}
