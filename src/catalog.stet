// What the designers have published.
import server/attachments
import server/store

// People save a drawing under this name, so it can't lead to another folder.
pub type FileName = Text
  where is_file_name(it), "must be a file name of 1 to 200 bytes, with no slash or leading dot"

fn is_file_name(name: Str) -> Bool {
  1 <= name.size <= 200
    and not name.starts_with(".")
    and name.chars.all(char => char is not ('/' | '\\') and not char.is_unsafe_to_print())
}

pub data Drawing { name: FileName, file: attachments.File }

pub type Catalog {
  pub readonly drawings: store.Table<Text, Drawing> = store.Table(),  // by id
}

pub Catalog is store.Tables

pub fn Catalog.new() -> Catalog { Catalog {} }

pub fn Catalog.add_drawing(edit self, id: Str, take drawing: Drawing) {
  @drawings.insert(id, drawing)
}
