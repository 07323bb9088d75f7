import ./axis { Member }

// Its cells are a x (0), a y (1), b x (2) and b y (3). The group "only b" has one position, and
// "soon" has none.
fn axes() -> List<Axis> {
  [
    Axis.new("rows", [Member.position("a"), Member.group_of("only b", ["b"])]),
    Axis.new("columns", [Member.position("x"), Member.position("y"), Member.group("soon", [])]),
  ]
}

fn change(address: Str, before: i128 = 0, after: i128 = 1) -> Change {
  Change { address: address.words().map(name => copy name), before, after }
}

fn refusal(changes: [Change]) -> MalformedChange? {
  _ = listed_cells(axes(), changes) catch MalformedChange(malformed) { return malformed }
  none
}

test "a list names cells in order of position" {
  expect listed_cells(axes(), []).is_empty()
  expect listed_cells(axes(), [change("a y"), change("b x"), change("b y")]) == [1, 2, 3]
}

test "a malformed list is refused for the first flaw of its first bad entry" {
  wide = i128.max_value()
  (entry, flaw) = each<(Change, Flaw)>(
    (change("b", wide), :unknown_address(:wrong_length(1, 2))),
    (change("rows z", wide), :unknown_address(:unknown_name("z", "columns"))),
    (change("a columns", wide), :not_a_cell),
    (change("b soon"), :not_a_cell),
    (Change { address: ["only b", "y"], before: 0, after: 1 }, :not_a_cell),
    (change("b x", wide), :repeated),
    (change("a y", wide), :out_of_order),
    (change("a x"), :out_of_order),
    (change("b y", wide), :out_of_range),
  )

  expect refusal([change("a x"), change("b x"), entry, change("z")])
    == MalformedChange { index: 2, flaw }
}

test "both values have to fit in 64 bits" {
  (least, most) = (i128(Int.min_value()), i128(Int.max_value()))
  expect refusal([change("a x", least, most), change("a y", most, least)]) is none

  wide = each(least - 1, most + 1, i128.min_value(), i128.max_value())
  expect refusal([each(change("a x", before: wide), change("a x", after: wide))])
    == MalformedChange { index: 0, flaw: :out_of_range }
}

fn wording(flaw: Flaw) -> Text { "{MalformedChange { index: 3, flaw }}" }

test "each flaw has its own wording" {
  expect wording(:unknown_address(:unknown_name("z", "rows")))
    == `the change at index 3 has an unknown address: there is no "z" on the axis "rows"`
  expect wording(:not_a_cell) == "the change at index 3 is to a total, and not to a cell"
  expect wording(:repeated) == "the change at index 3 repeats the cell before it"
  expect wording(:out_of_order) == "the change at index 3 is out of order"
  expect wording(:out_of_range) == "the change at index 3 has a value that doesn't fit in 64 bits"
}
