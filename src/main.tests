// These tests run the real server on a simulated network, disk and clock.
import json
import server/scenarios { Reply, TestClient, anonymous, as_user, kill, start }

with scenarios

fn with_server(scene: fn()) {
  scenarios.run(main, settings: ["OWNER_NAME=olive", "OWNER_PASSWORD=olive password"], scene)
}

fn log_in(name: Str) -> TestClient {
  as_user(name)
    .with_login(anonymous().post("/login", "name={name}&password={name}+password", :form))
}

fn add_member(admin: TestClient, name: Str, role: Role) -> Reply {
  body = json.object().put("name", name).put("password", "{name} password").put("role", role.name)
  admin.post("/members", body.finish())
}

fn hire(name: Str, role: Role) -> TestClient {
  expect add_member(log_in("olive"), name, role).status() == 201
  log_in(name)
}

// ## Accounts

test "only an admin manages accounts, and only a designer uploads" {
  with_server(() => {
    for role in [Role.reader, :service, :designer, :admin] {
      member = hire(role.name, role)
      added = add_member(member, "nina", :reader)
      expect added.status() == if role is :admin { 201 } else { 403 }
      expect member.get("/members").status() == if role is :admin { 200 } else { 403 }

      uploaded = member.post("/drawings?name=link.pdf", "lines", :text)
      expect uploaded.status() == if role is :designer | :admin { 201 } else { 403 }
    }
  })
}

test "the owner can remove an admin, who is then shut out" {
  with_server(() => {
    (olive, adam) = (log_in("olive"), hire("adam", :admin))
    listed = adam.get("/members")
    expect listed.text_at("members.1.role") == "admin"
    expect adam.delete("/members/{listed.text_at("members.0.id")}").status() == 403
    expect add_member(adam, "oscar", :owner).status() == 403

    expect olive.delete("/members/{listed.text_at("members.1.id")}").status() == 204
    expect adam.get("/members").status() == 401
  })
}

test "a new password or a logout ends a session" {
  with_server(() => {
    sam = hire("sam", :service)
    changed = sam.put("/me/password", `{"password":"sam password","new_password":"a better one"}`)
    expect sam.get("/drawings/unknown").status() == 401

    renewed = as_user("sam").with_login(changed)
    expect renewed.get("/drawings/unknown").status() == 404
    expect renewed.post("/logout", "").status() == 204
    expect renewed.get("/drawings/unknown").status() == 401
  })
}

// ## Drawings

test "a drawing comes back byte for byte, even after a crash" {
  with_server(() => {
    dana = hire("dana", :designer)
    contents: List<u8> = [0, 255, 13, 10, 128]
    saved = dana.call_with_bytes("POST", "/drawings?name=link.dwg", contents)
    expect saved.status() == 201 and saved.int_at("size") == 5

    kill()
    start([])
    fetched = dana.get(saved.text_at("url"))
    expect fetched.bytes() == contents
    expect fetched.header("content-disposition").contains("link.dwg")
    expect anonymous().get(saved.text_at("url")).status() == 401
    expect dana.get("/drawings/unknown").status() == 404
  })
}

test "an empty drawing or an unsafe name is refused" {
  with_server(() => {
    dana = hire("dana", :designer)
    expect dana.post("/drawings?name=link.pdf", "", :text).status() == 400
    for name in ["", "..", "a%2Fb", "a%5Cb", "a%0Ab", "a".repeat(201)] {
      expect dana.post("/drawings?name={name}", "lines", :text).status() == 400
    }
  })
}
