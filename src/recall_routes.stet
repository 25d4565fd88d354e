// Finding every chair that has a revision.
import error
import server/http { Request, Response, SignedIn }
import server/verbs { Verbs }
import ./batches { Kind, Search }
import ./finding { Sought }
import ./history { Serial, max_serial }
import ./recall { Recall }
import ./state { database }

pub fn add_routes(edit router: http.Router<Text>) {
  // These leave room for the largest search, so that it's `batches.Limits` that ends one.
  router.with(http.Options { time_limit: 2m, cpu: 5s, memory: 1 << 30 }, group => {
    group.read("GET /parts/:part/units/as-built", as_built)
    group.read("GET /parts/:part/units/as-repaired", as_repaired)
  })
}

type Labels = Text
  where are_labels(it), "must be different labels with commas between, and none empty"

fn are_labels(text: Str) -> Bool {
  labels = text.split(',').list()
  not labels.has("") and Set.of(labels).size == labels.size
}

data Query { revisions: Labels, first_serial: Serial = 0, last_serial: Serial = max_serial }
  where first_serial <= last_serial, "a search can't end before it starts"

Query is http.Query

// `part` isn't a Name, because a bad query gets 400 whatever the part is.
fn as_built(_: SignedIn<Text>, request: Request, part: Str, query: Query) -> Response {
  recall(request, :as_built, part, query)
}

fn as_repaired(_: SignedIn<Text>, request: Request, part: Str, query: Query) -> Response {
  recall(request, :as_repaired, part, query)
}

fn recall(request: Request, kind: Kind, part: Str, query: Query) -> Response {
  labels: List<Text> = query.revisions.split(',').map(label => copy label)
  database.read(request, state => {
    if not labels.all(label => state.catalog.contents.has((part, label))) {
      fail error.not_found("The part or one of those revisions isn't on file.")
    }

    sought = Sought(state.catalog, part, labels)
    search = Search { sought, kind, first: query.first_serial, last: query.last_serial }
    found = Recall(state, search) catch refusal {
      if refusal is not :too_large { fail refusal.to_error() }

      fail error.new(409, "The search is too large. Narrow it by serial number.", code: "too_large")
    }

    // A long reply is encoded inside the read, where it doesn't hold up other requests.
    http.json_of(200, found)
  })
}
