// Recording and listing a chair's repairs.
import json { Json }
import server/http { Created, Reply, Request, Response, SignedIn }
import server/verbs { Verbs }
import ./access { Technician }
import ./history { Name, Serial }
import ./service_log { Remark, Repair }
import ./state { database }
import ./swaps { Swap }

pub fn add_routes(edit router: http.Router<Text>) {
  router.read("GET /units/:serial/repairs", list)
  router.write("POST /units/:serial/repairs", record)
}

data RepairView is Json {
  number: Int,
  position: Text,
  part: Text,
  revision: Text,
  contents_serial: Serial?,
  note: Text,
  recorded_by: Text,
  recorded_at: Moment,
}

fn RepairView.new(number: Int, repair: Repair) -> RepairView {
  Repair { swap, note, recorded_by, recorded_at } = repair
  Swap { position, part, revision, contents_serial, .. } = swap
  RepairView { number, position, part, revision, contents_serial, note, recorded_by, recorded_at }
}

data RepairList is Json { repairs: List<RepairView> }

fn list(_: SignedIn<Text>, request: Request, serial: Serial) -> RepairList {
  database.read(request, state => {
    rows = state.service_log.repairs_to(serial)
    RepairList { repairs: rows.map((((_, number), repair)) => RepairView(number, repair)) }
  })
}

data NewRepair is Json {
  position: Text,
  part: Name,
  revision: Name,
  contents_serial: Serial?,
  note: Remark = "",
}

fn record(technician: Technician, request: Request, serial: Serial, new: NewRepair) -> Response {
  NewRepair { position, part, revision, contents_serial, note } = new
  swap = Swap { position, part, revision, contents_serial }
  database.write(request, technician.caller, (state, tx) => {
    mechanism = state.mechanism_of(serial)
    member = tx.members.get(tx.user_id) else panic("a removed member's write is refused")
    repair = Repair { swap, note, recorded_by: member.name, recorded_at: tx.now }
    number = state.service_log.record(state.catalog, mechanism, serial, repair) catch refusal {
      fail refusal.to_error()
    }

    Created(RepairView(number, repair)).respond()
  })
}
