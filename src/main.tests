// These tests run the real server on a simulated network, disk and clock.
import server/scenarios { Reply, TestClient, anonymous, as_user, kill, start }

with scenarios

fn with_server(scene: fn()) { scenarios.run(main, scene) }

fn sign_up(name: Str) -> TestClient {
  as_user(name).with_login(anonymous().post("/join", "name={name}&password={name}+password", :form))
}

// ## Drawings

test "a drawing comes back byte for byte, even after a crash" {
  with_server(() => {
    dana = sign_up("dana")
    contents: List<u8> = [0, 255, 13, 10, 128]
    saved = dana.call_with_bytes("POST", "/drawings?name=link.dwg", contents)
    expect saved.status() == 201 and saved.int_at("size") == 5

    kill()
    start([])
    fetched = dana.get(saved.text_at("url"))
    expect fetched.bytes() == contents
    expect fetched.header("content-disposition").contains("link.dwg")
    expect anonymous().get(saved.text_at("url")).status() == 401
    expect dana.get("/drawings/unknown").status() == 404
  })
}

test "an empty drawing or an unsafe name is refused" {
  with_server(() => {
    dana = sign_up("dana")
    expect dana.post("/drawings?name=link.pdf", "", :text).status() == 400
    for name in ["", "..", "a%2Fb", "a%5Cb", "a%0Ab", "a".repeat(201)] {
      expect dana.post("/drawings?name={name}", "lines", :text).status() == 400
    }
  })
}
