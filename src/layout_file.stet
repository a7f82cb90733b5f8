// The file that a layout is kept in.
import io
import tasks
import ./board { Key }
import ./layout { Layout }
import ./plain_table

pub type LayoutFile {
  path: Path,
  // What the file held when it was last read or written, or none if it didn't exist.
  last_seen: List<u8>?,
  // The tables of the saves that have failed since. One may have failed after it replaced the file.
  unconfirmed: List<List<u8>> = [],
  // Whether a save has worked in this run.
  was_saved: Bool = false,
  // After a save that failed or was refused, or a look that found a change, it may hold anything.
  is_in_doubt: Bool = false,
  // The layout that was last opened or saved.
  pub readonly layout: Layout,
  // The keys that the table left out when it was opened. A save that works writes them all.
  pub readonly absent_keys: List<Key> = [],
}

pub type ChangedElsewhere {}

// The screen is frozen while a save waits for another one to finish, or a read for its bytes.
const max_wait = 2s

// A file that doesn't exist yet gives the known layout.
pub fn LayoutFile.open(path: Path, known: Layout = plain_table.standard()) -> LayoutFile {
  text = io.read_text(path) catch io.Error { reason: :missing, .. } {
    return LayoutFile { path, last_seen: none, layout: known }
  }

  plain_table.Parsed { layout, absent_keys } = plain_table.parse(text)
  LayoutFile { path, last_seen: copy text.bytes, layout, absent_keys }
}

pub fn LayoutFile.exists(self) -> Bool { @last_seen is not none }

// Whether the file had this layout when it was last looked at. It may have been changed since.
pub fn LayoutFile.holds(self, layout: Layout) -> Bool { layout == @layout and not @is_in_doubt }

pub fn LayoutFile.save(edit self, layout: Layout, replaces_others_work: Bool = false) {
  claim if succeeds { @holds(layout) } else { @layout == old @layout }
  claim if succeeds {
    @was_saved and @last_seen == plain_table.format(layout).into_bytes()
  }

  claim if succeeds { @absent_keys.is_empty() } else { @absent_keys == old @absent_keys }

  // Whatever stopped the save, no layout is then taken to be safe in the file.
  claim if fails {
    every other: Layout { not @holds(other) }
  }

  @is_in_doubt = true
  table = plain_table.format(layout).into_bytes()
  io.update(@path, wait: max_wait, held => {
    is_others_work = held is some(bytes) and bytes != table and not @is_known(bytes)
    if is_others_work and not replaces_others_work { fail ChangedElsewhere {} }
    table
  }) catch io.Error(error) {
    @unconfirmed.push_unique(table)
    fail error
  }

  @last_seen = table
  @was_saved = true
  @unconfirmed.clear()
  @is_in_doubt = false
  @layout = layout
  @absent_keys.clear()
}

// If the file isn't exactly as it was last saved, it holds no layout until a save works.
pub fn LayoutFile.look_again(edit self) {
  claim never uses files except [files.read]
  claim @layout == old @layout and @last_seen == old @last_seen and @was_saved == old @was_saved
  claim if old @is_in_doubt { @is_in_doubt }
  claim if old @was_saved and @holds(@layout) {
    any io.read(path, _) returned bytes { path == old @path and old @last_seen == bytes }
  }

  if @was_saved and not @is_as_last_seen() { @is_in_doubt = true }
}

fn LayoutFile.is_as_last_seen(self) -> Bool {
  seen = @last_seen else return false
  found = tasks.limit_waits(max_wait, () => io.read(@path, max_bytes: seen.size)) catch _ {
    return false
  }

  found == seen
}

fn LayoutFile.is_known(self, bytes: [u8]) -> Bool {
  (@last_seen is some(seen) and bytes == seen) or @unconfirmed.any(table => bytes == table)
}
