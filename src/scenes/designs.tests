// The designs that scenes start from.
import server/scenarios { Reply, TestClient }
import ../catalog { Component }
import ../samples { line }
import ./client { add_run, log_in, publish, with_server }

// Starts a server, has the owner send the design, and gives the scene the owner's client.
fn with_design(scene: fn(TestClient), design: fn(TestClient) -> List<Reply>) {
  with_server(() => {
    olive = log_in("olive")
    expect design(olive).all(reply => reply.status() == 201)
    scene(olive)
  })
}

// A side has two links. Link B starts at 300 and C at 600, and each replaces the last.
fn publish_side_and_links(designer: TestClient) -> List<Reply> {
  [
    publish(designer, "link", "A", 100),
    publish(designer, "link", "B", 300, "A"),
    publish(designer, "link", "C", 600, "B"),
    publish(designer, "side", "A", 100, none, [line("link", "link", 2)]),
  ]
}

// Chairs 100 to 999 are rockers, which have just that side.
pub fn with_plain_rockers(scene: fn(TestClient)) {
  with_design(
    scene,
    olive => publish_side_and_links(olive) + [
      publish(olive, "rocker", "A", 100, none, [line("side", "side")]),
      add_run(olive, 100, 999, "rocker"),
    ],
  )
}

// A rocker has that side and a spring, and a glider has one link. Chairs 550 to 559 are in no run.
pub fn with_rockers_and_gliders(scene: fn(TestClient)) {
  with_design(
    scene,
    olive => publish_side_and_links(olive) + [
      publish(olive, "spring", "A", 100),
      publish(olive, "rocker", "A", 100, none, [line("side", "side"), line("spring", "spring")]),
      publish(olive, "glider", "A", 100, none, [line("link", "link")]),
      add_run(olive, 100, 399, "rocker"),
      add_run(olive, 400, 499, "rocker"),
      add_run(olive, 500, 549, "glider"),
      add_run(olive, 560, 999, "rocker"),
    ],
  )
}

// A rocker has no side. Its spring is a gap before chair 150, and link C doesn't replace B.
pub fn with_gap_and_broken_chain(scene: fn(TestClient)) {
  with_design(scene, olive => [
    publish(olive, "link", "A", 100),
    publish(olive, "link", "B", 200, "A"),
    publish(olive, "link", "C", 300),
    publish(olive, "link", "D", 400, "C"),
    publish(olive, "spring", "A", 150),
    publish(olive, "rocker", "A", 100, none, [line("link", "link", 2), line("spring", "spring")]),
    add_run(olive, 100, 999, "rocker"),
  ])
}

// A rocker's side and spring each have a revision B, and the side's one link has only A.
pub fn with_newer_side_and_spring(scene: fn(TestClient)) {
  with_design(scene, olive => [
    publish(olive, "link", "A", 100),
    publish(olive, "spring", "A", 100),
    publish(olive, "spring", "B", 500, "A"),
    publish(olive, "side", "A", 100, none, [line("link", "link")]),
    publish(olive, "side", "B", 1000, "A", [line("link", "link")]),
    publish(olive, "rocker", "A", 100, none, [line("side", "side"), line("spring", "spring")]),
    add_run(olive, 100, 1999, "rocker"),
  ])
}

// Side C starts at 1500, and also has a bush, which has no revisions.
pub fn publish_side_c(designer: TestClient) {
  lines: List<Component> = [line("link", "link"), line("bush", "bush")]
  expect publish(designer, "side", "C", 1500, components: lines).status() == 201
}
