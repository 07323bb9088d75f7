test "a formula multiplies before it adds, except in parentheses" {
  values = Map<Text, Int>.of_pairs([("n", 10)])
  expect evaluate("1,000 + 2 × n + 3", values) == 1023
  expect evaluate("2 × (1 + n × (3 + 4)) + 5", values) == 147
}

const stores = Sizes {
  axes: 3,
  names: 33 + 1041 + 56,
  addresses: 33 * 1041 * 56,
  length: 8,
  depth: 1,
}

const long = Sizes { axes: 1, names: 1_201_201, addresses: 1_201_201, length: 8, depth: 1 }

fn with_lone_axes(count: Int) -> Sizes {
  Sizes {
    axes: 2 + count,
    names: 17 + 1041 + 2 * count,
    addresses: (17 * 1041) << count,
    length: 8,
    depth: 1,
  }
}

fn Sizes.sum_with_a_write(self) -> Int {
  @sum(Uses { makes_calls: true, lists: 1, changes: @addresses })
}

// The rows of the table that has this heading.
fn rows_under(heading: Str) -> List<Str> {
  lines = page.lines()
  rows = lines[(lines.find(heading) else panic("README.md has no {heading}")) + 2..]
  copy rows[..rows.find("") else rows.size]
}

test "the worked example follows the sum" {
  parts = [
    stores.row("Describing the axes"),
    stores.row("Each table"),
    stores.row("Working space"),
    stores.row("Each list of changes", stores.addresses),
  ]

  rows = rows_under("| What | Worked out | Bytes |")
  expect rows[..4].map(row => evaluate(column(row, 2), Map())) == parts
  expect rows.map(row => evaluate(column(row, 3), Map())) == parts[..] + [stores.sum_with_a_write()]
}

test "the other plans' sums are right" {
  sums = [
    stores.sum_with_a_write(),
    Sizes { ..stores, length: 38 }.sum_with_a_write(),
    long.sum(Uses {}),
    Sizes { ..long, length: 38 }.sum(Uses {}),
    long.sum(Uses { tables: 5 }),
    with_lone_axes(0).sum_with_a_write(),
    with_lone_axes(4).sum_with_a_write(),
    with_lone_axes(8).sum_with_a_write(),
  ]

  expect rows_under("| Plan | Sum | Real peak |").map(row => Text(column(row, 2).trim()))
    == sums.map(sum => "{((sum + 500_000) / 1_000_000).with_commas()} MB")
}
