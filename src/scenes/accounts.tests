import server/scenarios { anonymous, as_user, kill, start }
import ../access { Role }
import ./client { add_member, hire, log_in, with_server }

with scenarios

test "only an admin manages accounts, and only a designer uploads" {
  with_server(() => {
    for role in [Role.reader, :service, :designer, :admin] {
      member = hire(role.name, role)
      added = add_member(member, "nina", :reader)
      expect added.status() == if role is :admin { 201 } else { 403 }
      expect member.get("/members").status() == if role is :admin { 200 } else { 403 }

      uploaded = member.post("/drawings?name=link.pdf", "lines", :text)
      expect uploaded.status() == if role is :designer | :admin { 201 } else { 403 }
    }
  })
}

test "the owner can remove an admin, who is then shut out" {
  with_server(() => {
    (olive, adam) = (log_in("olive"), hire("adam", :admin))
    listed = adam.get("/members")
    expect listed.text_at("members.1.role") == "admin"
    expect adam.delete("/members/{listed.text_at("members.0.id")}").status() == 403
    expect add_member(adam, "oscar", :owner).status() == 403

    expect olive.delete("/members/{listed.text_at("members.1.id")}").status() == 204
    expect adam.get("/members").status() == 401
  })
}

test "not even the owner can add another owner" {
  with_server(() => {
    olive = log_in("olive")
    expect add_member(olive, "oscar", :owner).status() == 403
    expect olive.get("/members").int_at("members.size") == 1

    added = add_member(olive, "oscar", :admin)
    expect added.status() == 201
    expect olive.delete("/members/{added.text_at("id")}").status() == 204
  })
}

test "whoever is added, by whomever and in whatever role, the owner can shut them out" {
  with_server(() => {
    olive = log_in("olive")
    staff = [Role.reader, :service, :designer, :admin].map(role => hire(role.name, role))
    for i, asker in [olive] + staff {
      for role in Role.all {
        name = "{role.name}-{i}"
        added = add_member(asker, name, role)
        if added.status() == 403 { continue }

        leaver = log_in(name)
        expect olive.delete("/members/{added.text_at("id")}").status() == 204
        expect leaver.get("/parts").status() == 401
      }
    }

    expect olive.get("/members").int_at("members.size") == 1 + staff.size
  })
}

test "changing the first account's password shuts out its keeper, even after a restart" {
  with_server(() => {
    keeper = log_in("olive")
    change = `{"password":"olive password","new_password":"a better one"}`
    expect log_in("olive").put("/me/password", change).status() == 200

    kill()
    start([])
    expect keeper.get("/parts").status() == 401
    expect anonymous().post("/login", "name=olive&password=olive+password", :form).status() == 401
  })
}

test "a new password or a logout ends a session" {
  with_server(() => {
    sam = hire("sam", :service)
    changed = sam.put("/me/password", `{"password":"sam password","new_password":"a better one"}`)
    expect sam.get("/drawings/unknown").status() == 401

    renewed = as_user("sam").with_login(changed)
    expect renewed.get("/drawings/unknown").status() == 404
    expect renewed.post("/logout", "").status() == 204
    expect renewed.get("/drawings/unknown").status() == 401
  })
}
