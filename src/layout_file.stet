// The file that a layout is kept in.
import io
import tasks
import ./board { Key }
import ./layout { Layout }
import ./plain_table

// What the file held when opening or saving it last worked. Only bytes that we saved are worth
// looking for again, since losing those loses the designer's work.
type Contents = missing | opened(List<u8>) | saved(List<u8>)

// The file may hold anything: a save failed or was refused, or a look found a change. A save may
// fail after it has replaced the file, so each of the `failed_tables` is one that it may hold.
data Doubt { failed_tables: List<List<u8>> = [] }

// We believe that the file has `contents` unless there's a `doubt`, which lasts until a save works.
pub type LayoutFile {
  path: Path,
  contents: Contents,
  doubt: Doubt? = none,
  // The layout that was last opened or saved.
  pub readonly layout: Layout,
  // The keys that the table left out when it was opened. A save that works writes them all.
  pub readonly absent_keys: List<Key> = [],
}

pub type ChangedElsewhere {}

// The screen is frozen while a save waits for another one to finish, or a read for its bytes.
const max_wait = 2s

// A file that doesn't exist yet gives the known layout.
pub fn LayoutFile.open(path: Path, known: Layout) -> LayoutFile {
  text = io.read_text(path) catch io.Error { reason: :missing, .. } {
    return LayoutFile { path, contents: :missing, layout: known }
  }

  plain_table.Parsed { layout, absent_keys } = plain_table.parse(text)
  LayoutFile { path, contents: :opened(copy text.bytes), layout, absent_keys }
}

pub fn LayoutFile.exists(self) -> Bool { @contents is not :missing }

// Whether the file had this layout when it was last looked at. It may have been changed since.
pub fn LayoutFile.holds(self, layout: Layout) -> Bool { layout == @layout and @doubt is none }

pub fn LayoutFile.save(edit self, layout: Layout, replaces_others_work: Bool = false) {
  claim if succeeds { @holds(layout) } else { @layout == old @layout }
  claim if succeeds { @contents == :saved(plain_table.format(layout).into_bytes()) }

  claim if succeeds { @absent_keys.is_empty() } else { @absent_keys == old @absent_keys }

  // Whatever stopped the save, no layout is then taken to be safe in the file.
  claim if fails {
    every other: Layout { not @holds(other) }
  }

  @start_doubting()
  table = plain_table.format(layout).into_bytes()
  io.update(@path, wait: max_wait, held => {
    is_others_work = held is some(bytes) and bytes != table and not @has_read_or_written(bytes)
    if is_others_work and not replaces_others_work { fail ChangedElsewhere {} }
    table
  }) catch io.Error(error) {
    if edit @doubt is some(doubt) { doubt.failed_tables.push_unique(table) }
    fail error
  }

  @contents = :saved(table)
  @doubt = none
  @layout = layout
  @absent_keys.clear()
}

// If the file isn't exactly as it was last saved, it holds no layout until a save works.
pub fn LayoutFile.look_again(edit self) {
  claim never uses files except [files.read]
  claim @layout == old @layout and @contents == old @contents
  claim if old @doubt is not none { @doubt == old @doubt }
  claim if old @contents is :saved(table) and @holds(@layout) {
    any io.read(path, _) returned bytes { path == old @path and table == bytes }
  }

  if @contents is :saved(table) and not reads_back(@path, table) { @start_doubting() }
}

fn LayoutFile.start_doubting(edit self) {
  if @doubt is none { @doubt = Doubt {} }
}

fn reads_back(path: Path, table: [u8]) -> Bool {
  found = tasks.limit_waits(max_wait, () => io.read(path, max_bytes: table.size)) catch _ {
    return false
  }

  found == table
}

fn LayoutFile.has_read_or_written(self, bytes: [u8]) -> Bool {
  if @contents is :opened(table) | :saved(table) and bytes == table { return true }
  @doubt is some(doubt) and doubt.failed_tables.any(table => bytes == table)
}
