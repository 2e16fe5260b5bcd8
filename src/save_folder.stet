// The folder of saves. This is the only module that opens files, and it follows no link there.
import io
import ./save_file { max_bytes }
import ./save_name { SaveName }

const folder_path: Path = "silkworm-saves"
const extension = ".save"

// How long to wait for another run to finish saving.
const patience = 5s

pub data Save { name: SaveName, file: List<u8> }

fn file_name(name: SaveName) -> Text { "{name.text}{extension}" }

fn names_in(folder: io.Folder) -> List<SaveName> {
  folder.list_names().filter_map(entry => {
    name = try save_name.read(try entry.strip_suffix(extension))
    if file_name(name) == entry { some(name) } else { none }
  })
}

pub fn names() -> List<SaveName> {
  folder = io.Folder.open_to_read(folder_path) catch io.Error { reason: :missing, .. } { return [] }
  save_name.in_order(names_in(folder))
}

pub fn read(name: SaveName) -> List<u8> {
  io.Folder.open_to_read(folder_path).read(file_name(name), max_bytes)
}

// Saves a game that has moved on from `own`, and returns the name that it now has. That's a new one
// if it had none, or if another run has put something else there.
pub fn keep_game(own: Save?, file: [u8]) -> SaveName {
  folder = io.Folder.open_or_create(folder_path)
  _lock = folder.lock(wait: patience)
  if own is some(previous) {
    path = file_name(previous.name)
    found = folder.read(path, max_bytes) catch io.Error { reason: :missing, .. } {
      folder.save_new(path, file)
      return previous.name
    }

    if found == previous.file {
      folder.save(path, file)
      return previous.name
    }
  }

  name = save_name.next_game(names_in(folder)) else fail folder.error("", :full)
  folder.save_new(file_name(name), file)
  name
}

// Fails with :exists if the name is taken, unless `is_over`.
pub fn keep_copy(name: SaveName, file: [u8], is_over: Bool) {
  folder = io.Folder.open_or_create(folder_path)
  _lock = folder.lock(wait: patience)
  if is_over { folder.save(file_name(name), file) } else { folder.save_new(file_name(name), file) }
}

pub fn forget(name: SaveName) {
  folder = io.Folder.open_to_edit(folder_path)
  _lock = folder.lock(wait: patience)
  if folder.stat(file_name(name)) is none { fail folder.error(file_name(name), :missing) }
  folder.remove(file_name(name))
}
