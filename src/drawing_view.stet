// How a reply describes a drawing.
import json { Json }
import ./catalog { Drawing }

pub data DrawingView { id: Text, name: Text, size: Int, sha256: Text, url: Text }
pub DrawingView is Json

pub fn DrawingView.new(id: Str, drawing: Drawing) -> DrawingView {
  Drawing { name, file } = drawing
  DrawingView { id, name, size: file.blob.size, sha256: file.sha256, url: "/drawings/{id}" }
}
