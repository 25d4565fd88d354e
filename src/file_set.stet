// The reply that lists a chair's parts, gaps and drawings.
import format
import json { Json }
import ./catalog { Catalog }
import ./drawing_view { DrawingView }
import ./history { Serial }
import ./walk { Gap, Piece, Slot }

pub data PartEntry { position: Text, part: Text, revision: Text }
pub data GapEntry { position: Text, part: Text, reason: Gap }
pub data FileEntry { part: Text, revision: Text, drawing: format.Flat<DrawingView> }

pub data FileSet {
  serial: Serial,
  complete: Bool,
  parts: List<PartEntry>,
  gaps: List<GapEntry>,
  files: List<FileEntry>,
}

pub FileSet is Json

spec fn part_entry(piece: Piece) -> PartEntry? {
  :revision(revision) = piece.found else return none
  PartEntry { position: piece.slot.position, part: piece.slot.part, revision }
}

spec fn gap_entry(piece: Piece) -> GapEntry? {
  :gap(reason) = piece.found else return none
  GapEntry { position: piece.slot.position, part: piece.slot.part, reason }
}

// The entry describes a drawing that was published with its revision, and links to it.
spec fn FileEntry.is_published(self, catalog: Catalog) -> Bool {
  view = @drawing.value
  catalog.contents.row((@part, @revision)) is some(contents)
    and contents.drawings.has(view.id)
    and catalog.drawings.row(view.id) is some(stored)
    and view.name == stored.name
    and view.size == stored.file.blob.size
    and view.sha256 == stored.file.sha256
    and view.url == "/drawings/" + view.id
}

spec fn has_drawings_of(catalog: Catalog, files: [FileEntry], part: Text, revision: Text) -> Bool {
  catalog.contents.row((part, revision)) is some(contents) and every id in contents.drawings {
    files.any(
      file => file.part == part and file.revision == revision and file.drawing.value.id == id
    )
  }
}

// The files are all of these parts' drawings, and no others.
spec fn are_files_of(catalog: Catalog, parts: [PartEntry], files: [FileEntry]) -> Bool {
  parts.all(entry => has_drawings_of(catalog, files, entry.part, entry.revision))
    and every file in files {
      file.is_published(catalog)
        and parts.any(entry => entry.part == file.part and entry.revision == file.revision)
    }
}

pub fn FileSet.new(catalog: Catalog, serial: Serial, pieces: [Piece]) -> FileSet {
  claim result.serial == serial
  claim result.parts == pieces.filter_map(piece => part_entry(piece))
  claim result.gaps == pieces.filter_map(piece => gap_entry(piece))
  claim are_files_of(catalog, result.parts, result.files)
  claim result.parts.size + result.gaps.size == pieces.size
  claim result.complete == pieces.all(piece => piece.found is :revision(_))

  var parts = List<PartEntry>(), gaps = List<GapEntry>()
  for piece in pieces {
    Slot { position, part, .. } = piece.slot
    match piece.found {
      :revision(revision) => parts.push(PartEntry { position, part, revision })
      :gap(reason) => gaps.push(GapEntry { position, part, reason })
    }
  }

  files = files_of(catalog, parts)
  FileSet { serial, complete: gaps.is_empty(), parts, gaps, files }
}

// Lists each revision's drawings once, however many positions have it.
fn files_of(catalog: Catalog, parts: [PartEntry]) -> List<FileEntry> {
  claim are_files_of(catalog, parts, result)

  revisions = Set.of(parts.map(entry => (entry.part, entry.revision))).keys()
  var files = List<FileEntry>()
  for done, (part, revision) in revisions {
    invariant every i in 0..done {
      has_drawings_of(catalog, files, revisions[i].0, revisions[i].1)
    }

    files.append(revision_files(catalog, part, revision))
  }

  files
}

fn revision_files(catalog: Catalog, part: Text, revision: Text) -> List<FileEntry> {
  claim has_drawings_of(catalog, result, part, revision)
  claim every file in result {
    file.part == part and file.revision == revision and file.is_published(catalog)
  }

  catalog.contents_of(part, revision).drawings.map(id => {
    FileEntry { part, revision, drawing: format.Flat(DrawingView(id, catalog.drawing(id))) }
  })
}
