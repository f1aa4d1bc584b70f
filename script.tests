fn at(before: Size, after: Size) -> Position { Position { before, after } }

fn validate_text(before: Str, after: Str, script: [(Position, Position)]) {
  sequences = Sequences { before: before.bytes, after: after.bytes }
  sequences.validate(script.map(((start, end)) => Change { start, end }))
}

test "a correct script is accepted, however it's cut up" {
  expect validate_text("", "", []) succeeds
  expect validate_text("cat", "cart", [(at(2, 2), at(2, 3))]) succeeds
  expect validate_text("cat", "cat", [(at(1, 1), at(1, 1))]) succeeds
  expect validate_text("cat", "cat", [(at(0, 0), at(0, 3)), (at(0, 3), at(3, 3))]) succeeds
}

test "an incorrect script is refused, with the place where it goes wrong" {
  expect validate_text("cat", "cut", []) fails :mismatch(Position { before: 0, after: 0 })
  expect validate_text("cat", "bats", [(at(0, 0), at(1, 1))]) fails :mismatch(Position {
    before: 1,
    after: 1,
  })

  expect validate_text("cat", "cut", [(at(1, 1), at(4, 3))]) fails :out_of_range(Position {
    before: 4,
    after: 3,
  })

  expect validate_text("cat", "cut", [(at(1, 1), at(0, 2))]) fails :out_of_order(Position {
    before: 0,
    after: 2,
  })

  expect validate_text("cat", "cut", [
    (at(0, 0), at(2, 2)),
    (at(1, 1), at(3, 3)),
  ]) fails :out_of_order(Position { before: 1, after: 1 })
}

test "a refusal says where" {
  expect "{InvalidScript.out_of_order(at(1, 2))}"
    == "the script goes backward, to position 1 before and 2 after"
  expect "{InvalidScript.out_of_range(at(1, 2))}"
    == "the script goes past the end of a sequence, to position 1 before and 2 after"
  expect "{InvalidScript.mismatch(at(1, 2))}"
    == "the sequences differ in what the script keeps from position 1 before and 2 after"
  expect "{InvalidScript.wrong_length(at(1, 2))}"
    == "the steps from position 1 before and 2 after don't add up to the items that are left"
}
