// These tests call every route of the real server. Those on one subject are in scenes/.
import server/access_test { Customer }
import server/request_search
import server/scenarios { TestClient }
import ./samples { line }
import ./scenes/client { add_member, add_run, hire, log_in, publish, repair, void, with_server }

with scenarios

fn design_and_repair(name: Str, designer: TestClient, technician: TestClient) {
  serial = 1 + 10 * designer.get("/runs").int_at("runs.size")
  replies = [
    add_run(designer, serial, serial + 1, name),
    publish(designer, name, "A", 0, components: [line("link", "{name}-link")]),
    publish(designer, "{name}-link", "A", 0),
    publish(designer, "{name}-link", "B", 2, "A"),
    designer.put("/parts/{name}/revisions/A/effectivity", `{"from_serial":1}`),
    repair(technician, serial, "/link", "{name}-link", "B"),
    repair(technician, serial, "/link", "{name}-link", "A"),
    void(technician, serial, 2),
  ]

  expect replies.all(reply => reply.status() is 200 | 201)
}

// Everyone works for one maker, so a "customer" here is a team with a mechanism of its own.
fn set_up_team(name: Str) -> Customer {
  (admin, designer) = (hire("{name}-admin", :admin), hire("{name}-designer", :designer))
  (technician, reader) = (hire("{name}-service", :service), hire("{name}-reader", :reader))
  design_and_repair(name, designer, technician)
  Customer {
    people: [log_in("olive"), admin, designer, technician, reader],
    refused: [
      (reader, "POST PUT DELETE /* except /login /logout /me/password"),
      (
        technician,
        "POST PUT DELETE /* except /login /logout /me/password /units/:serial/repairs /units/:serial/repairs/:number/void",
      ),
      (designer, "POST /units/:serial/repairs"),
      (designer, "POST /units/:serial/repairs/:number/void"),
      (designer, "/members/*"),
    ],
  }
}

test "each route refuses strangers, and the roles that it isn't for" {
  set_time_limit(5m)
  access_test.run(with_server, set_up_team, [:shared("/*")])
}

// The search repeats its set-up many times, so this has just one person, who may use every route.
fn set_up_admin(name: Str) -> Customer {
  admin = hire(name, :admin)
  design_and_repair(name, admin, admin)
  visitor = add_member(admin, "{name}-visitor", :reader).text_at("id")
  expect admin.delete("/members/{visitor}").status() == 204
  Customer { people: [admin] }
}

test "no sequence of requests breaks a rule" (seed: request_search.Seed) {
  set_time_limit(5m)
  request_search.run(with_server, seed, set_up_admin)
}
