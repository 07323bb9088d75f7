// Works out README.md's sum for memory from the page itself, so that the two can't drift apart.

const page: Str = embed "../README.md"

// A row or a part of one that the page lacks, or that isn't a formula.
pub data Unreadable { text: Text }

pub data Sizes { axes: Int, names: Int, addresses: Int, length: Int, depth: Int }

// `changes` is the number in all of the lists together.
pub data Uses {
  tables: Int = 1,
  has_limits: Bool = false,
  makes_calls: Bool = false,
  lists: Int = 0,
  changes: Int = 0,
}

pub fn Sizes.sum(self, use: Uses) -> Int {
  limits = if use.has_limits { @row("Each table's limits") } else { 0 }
  working_space = if use.makes_calls { @row("Working space") } else { 0 }

  // It makes no difference which of the lists the changes are in.
  lists = @row("Each list of changes", use.changes) + (use.lists - 1) * @row("Each list of changes")
  @row("Describing the axes") + use.tables * (@row("Each table") + limits) + working_space + lists
}

fn Sizes.row(self, label: Str, changes: Int = 0) -> Int {
  line = page.lines().first_where(each => each.starts_with("| {label} |"))
    else fail Unreadable { text: label }
  evaluate(
    column(line, 2),
    Map.of_pairs([
      ("axes", @axes),
      ("names", @names),
      ("addresses", @addresses),
      ("length", @length),
      ("depth", @depth),
      ("changes", changes),
    ]),
  )
}

fn column(line: Str, number: Int) -> Str {
  line.split('|').get(number) else fail Unreadable { text: line }
}

// A formula has numbers, names, +, × and parentheses.
fn evaluate(formula: Str, values: Map<Text, Int>) -> Int {
  var sum = 0, product = 1, outer = List<(Int, Int)>()
  for word in formula.replace(",", "").replace("(", "( ").replace(")", " )").words() {
    match word {
      "×" => {}
      "+" => (sum, product) = (sum + product, 1)
      "(" => {
        outer.push((sum, product))
        (sum, product) = (0, 1)
      }
      ")" => {
        (outer_sum, outer_product) = outer.pop() else fail Unreadable { text: formula }
        (sum, product) = (outer_sum, outer_product * (sum + product))
      }
      else => product *= (word.to_int() else values.get(word) else fail Unreadable { text: word })
    }
  }

  sum + product
}
