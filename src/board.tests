import ./helpers { stroke_of }

test "no two keys have the same label" {
  expect Set.of(Key.all.map(key => "{key.label}")).size == key_count
}

test "effort grows with the reach, and for a weak finger" {
  expect Stroke { key: :f }.effort() == 1
  expect Stroke { key: :r }.effort() == 3
  expect Stroke { key: :a }.effort() == 3
  expect Stroke { key: :backtick }.effort() == 9
}

test "held keys add their effort, and more if a finger is needed twice" {
  expect Stroke { held: :one(:right_shift), key: :a }.effort() == 8
  expect Stroke { held: :one(:left_shift), key: :a }.effort() == 14
  expect Stroke { held: :two(:right_alt, :right_shift), key: :a }.effort() == 11
  expect Stroke { held: :two(:right_alt, :left_shift), key: :a }.effort() == 17
  expect Stroke { held: :two(:left_shift, :right_alt), key: :a }.effort() == 17
  expect Stroke { held: :two(:left_shift, :caps), key: :j }.effort() == 17
}

test "a long reach or a finger that's needed twice is awkward" {
  expect not Stroke { held: :one(:right_shift), key: :q }.is_awkward()
  expect Stroke { held: :one(:left_shift), key: :q }.is_awkward()
  expect Stroke { key: :y }.is_awkward()
  expect Stroke { held: :one(:five), key: :j }.is_awkward()
}

expect Stroke { held: :two(:right_alt, :left_shift), key: :j }.label() == "RAlt+LShift+J"

test "each key has a touch typist's finger, and its distance from the home row" {
  (finger, strain, keys) = each(
    (Finger.left_little, 2, "`:3 1:2 Tab:2 Q:1 Caps:1 A:0 LShift:1 Z:1"),
    (Finger.left_ring, 1, "2:2 W:1 S:0 X:1"),
    (Finger.left_middle, 0, "3:2 E:1 D:0 C:1"),
    (Finger.left_index, 0, "4:2 5:2 R:1 T:1 F:0 G:1 V:1 B:2"),
    (Finger.left_thumb, 0, "LAlt:1"),
    (Finger.right_little, 2, "0:2 -:2 =:3 P:1 [:1 ]:2 \\:3 ;:0 ':1 Enter:2 /:1 RShift:1"),
    (Finger.right_ring, 1, "9:2 O:1 L:0 .:1"),
    (Finger.right_middle, 0, "8:2 I:1 K:0 ,:1"),
    (Finger.right_index, 0, "6:3 7:2 Y:2 U:1 H:1 J:0 N:1 M:1"),
    (Finger.right_thumb, 0, "Space:0 RAlt:1"),
  )
  own = Key.all.filter(key => key.finger == finger)
  expect own.map(key => "{key.label}:{key.reach}").join(" ") == keys
  expect finger.strain == strain and finger.name.ends_with(finger.label)
}

test "a stroke's label gives its keys in the order that they're pressed" (stroke: Stroke) {
  expect stroke_of(stroke.label()) == stroke
}
