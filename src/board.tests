test "no two keys have the same label" {
  expect Set.of(Key.all.map(key => "{key.label}")).size == key_count
}

test "effort grows with the reach, and for a weak finger" {
  expect Stroke { key: :f }.effort() == 1
  expect Stroke { key: :r }.effort() == 3
  expect Stroke { key: :a }.effort() == 3
  expect Stroke { key: :backtick }.effort() == 9
}

test "held keys add their effort, and more if a finger is needed twice" {
  expect Stroke { held: :one(:right_shift), key: :a }.effort() == 8
  expect Stroke { held: :one(:left_shift), key: :a }.effort() == 14
  expect Stroke { held: :two(:right_alt, :right_shift), key: :a }.effort() == 11
  expect Stroke { held: :two(:right_alt, :left_shift), key: :a }.effort() == 17
  expect Stroke { held: :two(:left_shift, :right_alt), key: :a }.effort() == 17
  expect Stroke { held: :two(:left_shift, :caps), key: :j }.effort() == 17
}

test "a long reach or a finger that's needed twice is awkward" {
  expect not Stroke { held: :one(:right_shift), key: :q }.is_awkward()
  expect Stroke { held: :one(:left_shift), key: :q }.is_awkward()
  expect Stroke { key: :y }.is_awkward()
  expect Stroke { held: :one(:five), key: :j }.is_awkward()
}

expect Stroke { held: :two(:right_alt, :left_shift), key: :j }.label() == "RAlt+LShift+J"
