// The file with the layout that the team knows. It's only read, and has to be whole.
import io
import ./board { Key }
import ./layout { Layout }
import ./plain_table { Mistake }

pub type Flaw = mistake(Mistake) | leaves_out(Key)

pub data Refusal { path: Text, flaw: Flaw }

pub Refusal is Shown {
  fn text(self) -> LogLine {
    match @flaw {
      :mistake(mistake) => "{@path}: {mistake}"
      :leaves_out(key) => "{@path}: the known layout has no line for the key {key.label}"
    }
  }
}

pub fn load(path: Path) -> Layout {
  parsed = plain_table.parse(io.read_text(path)) catch Mistake(mistake) {
    fail Refusal { path: path.display(), flaw: :mistake(mistake) }
  }

  if parsed.absent_keys.first() is some(key) {
    fail Refusal { path: path.display(), flaw: :leaves_out(key) }
  }

  parsed.layout
}
