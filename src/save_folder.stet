// The folder of saves. This is the only module that opens files, and it follows no link there.
import io
import ./save_file { max_bytes }
import ./save_name { SaveName }

const folder_path: Path = "silkworm-saves"
const extension = ".save"

// How long to wait for another run to finish saving the same game.
const patience = 5s

pub data Save { name: SaveName, file: List<u8> }

fn file_name(name: SaveName) -> Text { "{name.text}{extension}" }

fn names_in(folder: io.Folder) -> List<SaveName> {
  folder.list_names().filter_map(entry => {
    name = try save_name.read(try entry.strip_suffix(extension))
    if file_name(name) == entry { some(name) } else { none }
  })
}

pub fn names() -> List<SaveName> {
  folder = io.Folder.open_to_read(folder_path) catch io.Error { reason: :missing, .. } { return [] }
  save_name.in_order(names_in(folder))
}

pub fn read(name: SaveName) -> List<u8> {
  io.Folder.open_to_read(folder_path).read(file_name(name), max_bytes)
}

// Saves a game that has moved on from `own`, and returns the name that it now has. That's a new one
// if it had none, or if another run has put something else there.
pub fn keep_game(own: Save?, file: [u8], is_retry: Bool) -> SaveName {
  folder = io.Folder.open_or_create(folder_path)
  if own is some(previous) {
    if move_on(folder, previous, file, is_retry) { return previous.name }
  }

  var taken = names_in(folder)
  loop {
    name = save_name.next_game(taken) else fail folder.error("", :full)
    if create(folder, name, file) { return name }
    taken.push(name)
  }
}

type Taken {}

// Returns false, and leaves the file alone, if it's no longer what this game last saw there. A try
// that failed at its last sync has replaced the file even so, and a retry may find its own work.
fn move_on(folder: io.Folder, previous: Save, file: [u8], is_retry: Bool) -> Bool {
  if folder.stat(file_name(previous.name)) is some(found)
      and (found.kind != :file or found.size > max_bytes) {
    return false
  }

  io.update("{folder_path}/{file_name(previous.name)}", max_bytes, wait: patience, found => {
    if found is some(contents)
        and contents != previous.file
        and not (is_retry and contents == file) {
      fail Taken {}
    }

    copy file
  }) catch Taken(_) {
    return false
  }

  true
}

// Returns false if the name is taken, or another run is just taking it.
fn create(folder: io.Folder, name: SaveName, file: [u8]) -> Bool {
  folder.save_new(file_name(name), file) catch io.Error { reason: :exists | :busy, .. } {
    return false
  }

  true
}

// Returns false if the name is taken, unless `may_replace`.
pub fn keep_copy(name: SaveName, file: [u8], may_replace: Bool) -> Bool {
  folder = io.Folder.open_or_create(folder_path)
  if not may_replace { return create(folder, name, file) }
  folder.save(file_name(name), file)
  true
}

pub fn forget(name: SaveName) {
  folder = io.Folder.open_to_edit(folder_path)
  if folder.stat(file_name(name)) is none { fail folder.error(file_name(name), :missing) }
  folder.remove(file_name(name))
}
