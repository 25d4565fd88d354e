// The reply that lists a chair's parts, gaps and drawings.
import format
import json { Json }
import ./catalog { Catalog }
import ./drawing_routes { DrawingView }
import ./history { Serial }
import ./walk { Gap, Piece, Slot }

pub data PartEntry { position: Text, part: Text, revision: Text }
pub data GapEntry { position: Text, part: Text, reason: Gap }
pub data FileEntry { part: Text, revision: Text, drawing: format.Flat<DrawingView> }

pub data FileSet {
  serial: Serial,
  complete: Bool,
  parts: List<PartEntry>,
  gaps: List<GapEntry>,
  files: List<FileEntry>,
}

pub FileSet is Json

pub fn FileSet.new(catalog: Catalog, serial: Serial, pieces: [Piece]) -> FileSet {
  claim result.parts.size + result.gaps.size == pieces.size
  claim result.complete == pieces.all(piece => piece.found is :revision(_))

  var parts = List<PartEntry>(), gaps = List<GapEntry>()
  for piece in pieces {
    Slot { position, part, .. } = piece.slot
    match piece.found {
      :revision(revision) => parts.push(PartEntry { position, part, revision })
      :gap(reason) => gaps.push(GapEntry { position, part, reason })
    }
  }

  files = files_of(catalog, parts)
  FileSet { serial, complete: gaps.is_empty(), parts, gaps, files }
}

// Lists each revision's drawings once, however many positions have it.
fn files_of(catalog: Catalog, parts: [PartEntry]) -> List<FileEntry> {
  var files = List<FileEntry>()
  for (part, revision) in Set.of(parts.map(entry => (entry.part, entry.revision))) {
    for id in catalog.contents_of(part, revision).drawings {
      files.push(FileEntry {
        part,
        revision,
        drawing: format.Flat(DrawingView(id, catalog.drawing(id))),
      })
    }
  }

  files
}
