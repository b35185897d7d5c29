// Looks at the server's disk, and damages what's on it.
import server/scenarios { start }

// This leaves out zeros, since the store's files grow ahead of what's written to them.
pub fn bytes_on_disk() -> Int {
  scenarios.main_host().edit_disk(disk => {
    disk.files.map((_, contents) => contents.count(byte => byte != 0)).sum()
  })
}

// The paths of the uploads on the disk that have this text in them.
pub fn copies_of(text: Str) -> List<Text> {
  scenarios.main_host().edit_disk(disk => {
    disk.files.filter_map((path, contents) => {
      if path.contains("/blobs/") and contents.contains(text) { some(path) } else { none }
    })
  })
}

// What may happen to a stored file on the disk.
pub type Damage = changed | cut_short | emptied | removed

// Stops the server, damages its copy of this text, and starts it again.
pub fn Damage.strike(self, text: Str) {
  scenarios.send_sigterm()
  for path in copies_of(text) {
    scenarios.main_host().edit_disk(disk => {
      edit contents = disk.files.get(path) else panic("it was just found")
      start_of_text = contents.find_bytes(text) else panic("it was just found")
      match self {
        :changed => contents[start_of_text + text.size - 1] ^= 1
        :cut_short => contents.truncate(start_of_text + text.size / 2)
        :emptied => contents.clear()
        :removed => _ = disk.files.swap_remove(path)
      }
    })
  }

  start([])
}
