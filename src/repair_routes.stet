// Recording, voiding and listing a chair's repairs.
import error
import format
import json { Json }
import server/http { Created, Reply, Request, Response, SignedIn }
import server/saved_state { Tx }
import server/verbs { Verbs }
import ./access { Technician }
import ./history { Name, Serial }
import ./service_log { Reason, Remark, Repair, Voiding }
import ./state { database }
import ./swaps { Swap }

pub fn add_routes(edit router: http.Router<Text>) {
  router.read("GET /units/:serial/repairs", list)
  router.write("POST /units/:serial/repairs", record)
  router.write("POST /units/:serial/repairs/:number/void", void)
}

data RepairView is Json {
  number: Int,
  position: Text,
  part: Text,
  revision: Text,
  contents_serial: Serial?,
  note: Text,
  recorded_by: Text,
  recorded_at: Moment,
  voided: Voiding?,
}

fn RepairView.new(number: Int, repair: Repair, voided: Voiding? = none) -> RepairView {
  Repair { swap, note, recorded_by, recorded_at } = repair
  Swap { position, part, revision, contents_serial, .. } = swap
  RepairView {
    number,
    position,
    part,
    revision,
    contents_serial,
    note,
    recorded_by,
    recorded_at,
    voided,
  }
}

data RepairList is Json { repairs: List<RepairView> }

fn list(_: SignedIn<Text>, request: Request, serial: Serial) -> RepairList {
  database.read(request, state => {
    log = state.service_log
    rows = log.repairs_to(serial)
    RepairList {
      repairs: rows.map(((key, repair)) => RepairView(key.1, repair, log.voidings.get(key))),
    }
  })
}

data NewRepair is Json {
  position: Text,
  part: Name,
  revision: Name,
  contents_serial: Serial?,
  note: Remark = "",
}

data RecordedRepair is Json { repair: format.Flat<RepairView>, takes_out: List<Int> }

fn record(technician: Technician, request: Request, serial: Serial, new: NewRepair) -> Response {
  NewRepair { position, part, revision, contents_serial, note } = new
  swap = Swap { position, part, revision, contents_serial }
  database.write(request, technician.caller, (state, tx) => {
    mechanism = state.mechanism_of(serial)
    repair = Repair { swap, note, recorded_by: writer_name(tx), recorded_at: tx.now }
    takes_out = state.service_log.taken_out_by(serial, position)
    number = state.service_log.record(state.catalog, mechanism, serial, repair) catch refusal {
      fail refusal.to_error()
    }

    Created(RecordedRepair { repair: format.Flat(RepairView(number, repair)), takes_out }).respond()
  })
}

data NewVoiding is Json { reason: Reason }

fn void(
  technician: Technician,
  request: Request,
  serial: Serial,
  number: Int,
  new: NewVoiding,
) -> Response {
  database.write(request, technician.caller, (state, tx) => {
    repair = error.found(state.service_log.repairs.get((serial, number)))
    voiding = Voiding { reason: new.reason, by: writer_name(tx), at: tx.now }
    state.service_log.void(serial, number, voiding) catch refusal { fail refusal.to_error() }
    http.json_of(200, RepairView(number, repair, voiding))
  })
}

fn writer_name(tx: Tx) -> Text {
  tx.members.get(tx.user_id)?.name else panic("a removed member's write is refused")
}
