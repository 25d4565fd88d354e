// Publishing and reading the revisions of parts. An assembly is a part that has components.
import error
import json { Json }
import server/http { Created, Reply, Request, Response, SignedIn }
import server/verbs { Verbs }
import ./access { Designer }
import ./catalog { Catalog, Component, Components, Contents, DrawingIds }
import ./drawing_view { DrawingView }
import ./history { Name, Revision, Serial }
import ./paging { Paging }
import ./state { database }

pub fn add_routes(edit router: http.Router<Text>) {
  router.read("GET /parts", list)
  router.read("GET /parts/:part", show_history)
  router.write("POST /parts/:part/revisions", publish)
  router.read("GET /parts/:part/revisions/:label", show_revision)
  router.write("PUT /parts/:part/revisions/:label/effectivity", correct)
  router.write("DELETE /parts/:part/revisions/:label", withdraw)
}

data PartList is Json { parts: List<Text>, next: Text? }

fn list(_: SignedIn<Text>, request: Request, paging: Paging) -> PartList {
  database.read(request, state => {
    page = state.catalog.parts.all().page<Text>(paging.from, paging.limit, (part, _) => part)
    PartList { parts: page.items, next: page.next }
  })
}

data HistoryView is Json { part: Text, revisions: List<Revision> }

fn show_history(_: SignedIn<Text>, part: Name) -> HistoryView {
  HistoryView { part, revisions: error.found(database.state().catalog.parts.get(part)).revisions }
}

data RevisionView is Json {
  part: Text,
  label: Text,
  from_serial: Serial,
  replaces: Name?,
  drawings: List<DrawingView>,
  components: List<Component>,
}

fn revision_view(catalog: Catalog, part: Name, label: Name) -> RevisionView {
  Revision { from_serial, replaces, .. } = error.found(catalog.history(part).get(label))
  contents = catalog.contents_of(part, label)
  drawings = contents.drawings.map(id => DrawingView(id, catalog.drawing(id)))
  RevisionView { part, label, from_serial, replaces, drawings, components: contents.components }
}

fn show_revision(_: SignedIn<Text>, request: Request, part: Name, label: Name) -> RevisionView {
  database.read(request, state => revision_view(state.catalog, part, label))
}

data NewRevision is Json {
  label: Name,
  from_serial: Serial,
  replaces: Name?,
  drawings: DrawingIds = [],
  components: Components = [],
}

fn publish(designer: Designer, request: Request, part: Name, new: NewRevision) -> Response {
  NewRevision { label, from_serial, replaces, drawings, components } = new
  if drawings.is_empty() and components.is_empty() {
    fail error.bad_request("A revision needs a drawing or an assembly list.", code: "empty")
  }

  database.write(request, designer.caller, (state, _) => {
    revision = Revision { label, from_serial, replaces }
    contents = Contents { drawings, components }
    state.catalog.publish(part, revision, contents) catch refusal { fail refusal.to_error() }
    Created(revision_view(state.catalog, part, label)).respond()
  })
}

data Effectivity is Json { from_serial: Serial, replaces: Name? }

fn correct(
  designer: Designer,
  request: Request,
  part: Name,
  label: Name,
  new: Effectivity,
) -> Response {
  database.write(request, designer.caller, (state, _) => {
    if not state.catalog.contents.has((part, label)) { fail error.not_found() }

    revision = Revision { label, from_serial: new.from_serial, replaces: new.replaces }
    state.catalog.correct(part, revision) catch refusal { fail refusal.to_error() }
    http.json_of(200, revision_view(state.catalog, part, label))
  })
}

fn withdraw(designer: Designer, request: Request, part: Name, label: Name) -> Response {
  database.write(request, designer.caller, (state, _) => {
    if not state.catalog.contents.has((part, label)) { fail error.not_found() }

    state.withdraw(part, label) catch refusal { fail refusal.to_error() }
    http.empty(204)
  })
}
