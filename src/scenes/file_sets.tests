import server/scenarios { kill, start }
import ../samples { line }
import ./client { add_run, clear_replaces, correct, file_names, hire, publish, repair, summary }
import ./designs {
  publish_side_c, with_gap_and_broken_chain, with_newer_side_and_spring, with_plain_rockers,
}

with scenarios

// ## As built, as repaired and spares

test "a chair's as-built set has each of its drawings once" {
  with_gap_and_broken_chain(_ => {
    rita = hire("rita", :reader)
    built = rita.get("/units/200/as-built")
    expect file_names(built) == "rocker-A.pdf link-B.pdf spring-A.pdf"
    expect built.json_at("complete") == "true" and built.int_at("parts.size") == 4
    expect built.json_at("parts.2")
      == `{"position":"mechanism/link:2","part":"link","revision":"B"}`
    expect rita.get(built.text_at("files.1.url")).body == "drawing of link-B.pdf"

    for serial in ["99", "1000", "-1", "x"] {
      expect rita.get("/units/{serial}/as-built").status() == 404
    }
  })
}

test "a gap is reported until the missing revision is filed" {
  with_gap_and_broken_chain(_ => {
    dana = hire("dana", :designer)
    built = dana.get("/units/149/as-built")
    expect file_names(built) == "rocker-A.pdf link-A.pdf" and built.json_at("complete") == "false"
    expect built.json_at("gaps")
      == `[{"position":"mechanism/spring","part":"spring","reason":"no_revision_in_effect"}]`

    expect publish(dana, "spring", "0", 100).status() == 201
    expect file_names(dana.get("/units/149/as-built")) == "rocker-A.pdf link-A.pdf spring-0.pdf"
  })
}

test "a repair changes that chair's as-repaired set, and nothing else" {
  with_gap_and_broken_chain(_ => {
    (dana, sam) = (hire("dana", :designer), hire("sam", :service))
    built = sam.get("/units/150/as-built").body
    expect sam.get("/units/150/as-repaired").body == built

    expect repair(dana, 150, "/link:2", "link", "B").status() == 403
    expect repair(sam, 150, "/link:2", "link", "B").status() == 201
    expect file_names(sam.get("/units/150/as-repaired"))
      == "rocker-A.pdf link-A.pdf link-B.pdf spring-A.pdf"
    expect sam.get("/units/150/as-built").body == built
    expect sam.get("/units/151/as-repaired").body == sam.get("/units/151/as-built").body

    listed = dana.get("/units/150/repairs")
    expect listed.int_at("repairs.size") == 1 and listed.text_at("repairs.0.recorded_by") == "sam"
  })
}

test "a repair fills a gap as repaired, but not as built" {
  with_gap_and_broken_chain(olive => {
    expect repair(olive, 100, "/spring", "spring", "A").status() == 201
    expect olive.get("/units/100/as-repaired").json_at("complete") == "true"
    expect olive.get("/units/100/as-built").json_at("complete") == "false"
  })
}

test "a chair's repairs outlast a correction to its run" {
  with_gap_and_broken_chain(olive => {
    expect repair(olive, 150, "/link:1", "link", "B").status() == 201
    expect olive.delete("/runs/150").status() == 404
    expect olive.delete("/runs/100").status() == 204
    expect olive.get("/units/150/repairs").int_at("repairs.size") == 1

    expect add_run(olive, 100, 199, "spring").status() == 201
    expect olive.get("/units/150/as-repaired").text_at("gaps.0.reason")
      == "repaired_position_is_unlisted"
    expect repair(olive, 150, "/link:1", "link", "B").text_at("error") == "no_such_position"
  })
}

test "spares follow from what's in the chair now, and a gap has none" {
  with_gap_and_broken_chain(olive => {
    offered = olive.get("/units/100/spares")
    expect file_names(offered) == "rocker-A.pdf link-B.pdf"
    expect offered.text_at("gaps.0.part") == "spring"

    expect repair(olive, 100, "/link:2", "link", "C").status() == 201
    expect file_names(olive.get("/units/100/spares")) == "rocker-A.pdf link-B.pdf link-D.pdf"
  })
}

// ## What a swapped assembly holds

test "a swapped assembly is a gap once the design says that the line wasn't fitting it then" {
  with_plain_rockers(olive => {
    expect publish(olive, "side", "B", 300, none, [line("link", "link")]).status() == 201
    clear_replaces(olive, "link", "C")
    expect repair(olive, 150, "/side", "side", "B", 300).status() == 201
    for part in ["side", "link"] { correct(olive, part, "B", 400) }

    for path in ["/units/150/as-repaired", "/units/150/spares"] {
      set = olive.get(path)
      expect file_names(set) == "rocker-A.pdf" and set.json_at("complete") == "false"
      expect set.json_at("gaps")
        == `[{"position":"mechanism/side","part":"side","reason":"repair_contents_are_unknown"}]`
    }

    expect repair(olive, 150, "/side", "side", "B", 400).status() == 201
    expect file_names(olive.get("/units/150/spares")) == "rocker-A.pdf side-B.pdf link-B.pdf"
  })
}

test "a part that came inside an assembly is a gap while the design gives another revision" {
  with_newer_side_and_spring(olive => {
    expect repair(olive, 150, "/side", "side", "B", 1000).status() == 201
    expect publish(olive, "link", "Z", 900).status() == 201

    (repaired, offered) = (olive.get("/units/150/as-repaired"), olive.get("/units/150/spares"))
    expect summary(repaired) == "=A /side=B /spring=A /side/link=repair_contents_changed"
    expect file_names(repaired) == "rocker-A.pdf side-B.pdf spring-A.pdf"
    expect summary(offered) == "=A /side=B /spring=B /side/link=repair_contents_changed"
    expect file_names(offered) == "rocker-A.pdf side-B.pdf spring-B.pdf"
    expect summary(olive.get("/units/150/as-built")) == "=A /side=A /spring=A /side/link=A"

    correct(olive, "link", "Z", 1001)
    expect summary(olive.get("/units/150/as-repaired")) == "=A /side=B /spring=A /side/link=A"
    expect summary(olive.get("/units/150/spares")) == "=A /side=B /spring=B /side/link=A"
  })
}

test "each repair keeps its own contents, and a later repair settles a gap in them" {
  with_newer_side_and_spring(olive => {
    expect repair(olive, 150, "/side", "side", "B", 1000).status() == 201
    expect publish(olive, "link", "Z", 900, "A").status() == 201
    expect repair(olive, 151, "/side", "side", "B", 1000).status() == 201

    for _ in 0..2 {
      expect summary(olive.get("/units/150/as-repaired"))
        == "=A /side=B /spring=A /side/link=repair_contents_changed"
      expect summary(olive.get("/units/151/as-repaired")) == "=A /side=B /spring=A /side/link=Z"
      kill()
      start([])
    }

    expect repair(olive, 150, "/side/link", "link", "A").status() == 201
    expect summary(olive.get("/units/150/as-repaired")) == "=A /side=B /spring=A /side/link=A"
    expect summary(olive.get("/units/150/spares")) == "=A /side=B /spring=B /side/link=Z"
  })
}

test "a part of which the repair brought in no revision follows the design" {
  with_newer_side_and_spring(olive => {
    publish_side_c(olive)
    expect repair(olive, 150, "/side", "side", "C", 1500).status() == 201
    expect summary(olive.get("/units/150/as-repaired"))
      == "=A /side=C /spring=A /side/link=A /side/bush=no_revision_in_effect"

    expect publish(olive, "bush", "A", 1500).status() == 201
    expect summary(olive.get("/units/150/as-repaired"))
      == "=A /side=C /spring=A /side/link=A /side/bush=A"
  })
}
