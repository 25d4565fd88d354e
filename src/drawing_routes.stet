// Uploading and downloading the files of drawings.
import error
import server/attachments
import server/http { Created, Reply, Request, Response, SignedIn }
import server/rules
import server/verbs { Verbs }
import ./access { Designer }
import ./catalog { Drawing, FileName }
import ./drawing_view { DrawingView }
import ./state { database }

const max_drawing_bytes = 256 << 20

pub fn add_routes(edit router: http.Router<Text>) {
  uploads = http.Options { max_body: max_drawing_bytes, stream_body: true, time_limit: 1h }
  router.with(uploads, group => group.write_stream("POST /drawings", upload))
  router.stream("GET /drawings/:id", download)
  router.write("DELETE /drawings/:id", remove)
}

data Upload is http.Query { name: FileName }

fn upload(designer: Designer, edit out: http.Stream, request: Request, given: Upload) {
  attachments.receive(
    request,
    rules.caller(designer.caller),
    database.upload_folder(),
    max_drawing_bytes,
    edit out,
    database,
    (_, tx) => tx.user_id,
    (state, tx, file) => {
      if file.blob.size == 0 {
        fail error.bad_request("The drawing is empty.", code: "empty")
      }

      id = tx.new_id()
      drawing = Drawing { name: given.name, file }
      state.catalog.add_drawing(id, drawing)
      Created(DrawingView(id, drawing)).respond()
    },
  )
}

fn download(_: SignedIn<Text>, edit out: http.Stream, request: Request, id: Str) {
  Drawing { name, file } = error.found(database.state().catalog.drawings.get(id))
  attachments.send(
    request,
    database.upload_folder(),
    file,
    "application/octet-stream",
    name,
    edit out,
  )
}

fn remove(designer: Designer, request: Request, id: Str) -> Response {
  database.write(request, designer.caller, (state, _) => {
    if not state.catalog.drawings.has(id) { fail error.not_found() }

    state.catalog.remove_drawing(id) catch refusal { fail refusal.to_error() }
    http.empty(204)
  })
}
