// The physical keyboard: its keys, the finger that presses each, and how hard that is.

// `strain` is the extra effort of a press by a weak finger.
pub table Finger | label: Str | strain: Int {
  left_little    | "little"   | 2
  left_ring      | "ring"     | 1
  left_middle    | "middle"   | 0
  left_index     | "index"    | 0
  left_thumb     | "thumb"    | 0
  right_little   | "little"   | 2
  right_ring     | "ring"     | 1
  right_middle   | "middle"   | 0
  right_index    | "index"    | 0
  right_thumb    | "thumb"    | 0
}

// A key is known by its label on a US keyboard, whatever a layout puts on it. `reach` is how many
// keys away it is from where its finger rests.
pub table Key   | label: Str | finger: Finger | reach: Int {
  backtick      | "`"        | :left_little   | 3
  one           | "1"        | :left_little   | 2
  two           | "2"        | :left_ring     | 2
  three         | "3"        | :left_middle   | 2
  four          | "4"        | :left_index    | 2
  five          | "5"        | :left_index    | 2
  six           | "6"        | :right_index   | 3
  seven         | "7"        | :right_index   | 2
  eight         | "8"        | :right_middle  | 2
  nine          | "9"        | :right_ring    | 2
  zero          | "0"        | :right_little  | 2
  minus         | "-"        | :right_little  | 2
  equals        | "="        | :right_little  | 3
  tab           | "Tab"      | :left_little   | 2
  q             | "Q"        | :left_little   | 1
  w             | "W"        | :left_ring     | 1
  e             | "E"        | :left_middle   | 1
  r             | "R"        | :left_index    | 1
  t             | "T"        | :left_index    | 1
  y             | "Y"        | :right_index   | 2
  u             | "U"        | :right_index   | 1
  i             | "I"        | :right_middle  | 1
  o             | "O"        | :right_ring    | 1
  p             | "P"        | :right_little  | 1
  left_bracket  | "["        | :right_little  | 1
  right_bracket | "]"        | :right_little  | 2
  backslash     | "\\"       | :right_little  | 3
  caps          | "Caps"     | :left_little   | 1
  a             | "A"        | :left_little   | 0
  s             | "S"        | :left_ring     | 0
  d             | "D"        | :left_middle   | 0
  f             | "F"        | :left_index    | 0
  g             | "G"        | :left_index    | 1
  h             | "H"        | :right_index   | 1
  j             | "J"        | :right_index   | 0
  k             | "K"        | :right_middle  | 0
  l             | "L"        | :right_ring    | 0
  semicolon     | ";"        | :right_little  | 0
  quote         | "'"        | :right_little  | 1
  enter         | "Enter"    | :right_little  | 2
  left_shift    | "LShift"   | :left_little   | 1
  z             | "Z"        | :left_little   | 1
  x             | "X"        | :left_ring     | 1
  c             | "C"        | :left_middle   | 1
  v             | "V"        | :left_index    | 1
  b             | "B"        | :left_index    | 2
  n             | "N"        | :right_index   | 1
  m             | "M"        | :right_index   | 1
  comma         | ","        | :right_middle  | 1
  period        | "."        | :right_ring    | 1
  slash         | "/"        | :right_little  | 1
  right_shift   | "RShift"   | :right_little  | 1
  left_alt      | "LAlt"     | :left_thumb    | 1
  space         | "Space"    | :right_thumb   | 0
  right_alt     | "RAlt"     | :right_thumb   | 1
}

pub const key_count = Key.all.size

const awkward_reach = 2

// The extra effort of a stroke that needs one finger twice, so that the hand has to move.
const clash_effort = 6

fn Key.effort(self) -> Int { 1 + 2 * @reach + @finger.strain }

// The keys that are held down during a stroke, in the order that they were pressed.
pub type Held = nothing | one(Key) | two(Key, Key)

// One tap of a key. Whatever was held for it is let go afterward.
pub data Stroke { held: Held = :nothing, key: Key }

pub fn Stroke.keys(self) -> List<Key> {
  match @held {
    :nothing => [@key]
    :one(first) => [first, @key]
    :two(first, second) => [first, second, @key]
  }
}

pub fn Stroke.uses(self, key: Key) -> Bool {
  match @held {
    :nothing => key == @key
    :one(first) => key == first or key == @key
    :two(first, second) => key == first or key == second or key == @key
  }
}

pub fn Stroke.label(self) -> Text { @keys().map(key => key.label).join("+") }

fn Stroke.has_finger_clash(self) -> Bool {
  match @held {
    :nothing => false
    :one(first) => first.finger == @key.finger
    :two(first, second) =>
      first.finger == second.finger or first.finger == @key.finger or second.finger == @key.finger
  }
}

pub fn Stroke.effort(self) -> Int {
  claim 1 <= result <= 33

  holding = match @held {
    :nothing => 0
    :one(first) => first.effort()
    :two(first, second) => first.effort() + second.effort()
  }

  holding + @key.effort() + if @has_finger_clash() { clash_effort } else { 0 }
}

pub fn Stroke.is_awkward(self) -> Bool {
  @has_finger_clash() or @keys().any(key => key.reach >= awkward_reach)
}

spec fn needs_a_finger_twice(keys: [Key]) -> Bool {
  any later in 0..keys.size { keys[..later].any(key => key.finger == keys[later].finger) }
}

spec fn documented_strain(finger: Finger) -> Int {
  match finger {
    :left_little | :right_little => 2
    :left_ring | :right_ring => 1
    else => 0
  }
}

// These are README.md's rules. The search and its claims both call `effort`, so they can't check
// it.
pub proof fn strokes_cost_what_is_documented(stroke: Stroke) {
  claim stroke.effort()
    == stroke.keys().sum(key => 1 + 2 * key.reach + documented_strain(key.finger))
      + if needs_a_finger_twice(stroke.keys()) { 6 } else { 0 }
  claim stroke.is_awkward()
    == (needs_a_finger_twice(stroke.keys()) or any key in stroke.keys() { key.reach >= 2 })
}
