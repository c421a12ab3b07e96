const header = "assembly,part,quantity,waste_percent,setup_loss,alternatives\n"

fn needs_of(rows: Str, modules: PositiveCount) -> List<Text> {
  read(header + rows)
    .needs(modules)
    .map(need => "{need.pieces} {([need.part] + need.alternatives).join("|")}")
}

test "waste is rounded up to a whole piece, and the setup loss is added once" {
  expect needs_of(",R,2,,,", 100) == ["200 R"]
  expect needs_of(",R,2,1,,", 100) == ["202 R"]
  expect needs_of(",R,2,0.01,,", 100) == ["201 R"]
  expect needs_of(",R,2,1,50,", 100) == ["252 R"]
}

test "an assembly's waste uses up its parts too, in whatever order the rows come" {
  expect needs_of("probe,R,3,10,,\n,probe,2,10,,", 50) == ["363 R"]
}

test "an assembly that's used in two places is set up once" {
  expect needs_of(",filter,1,,,\n,probe,2,,,\nprobe,filter,1,,,\nfilter,C,1,,7,", 10) == ["37 C"]
}

test "rows are added up only if they approve the same parts" {
  rows = ",R,1,,,S|T\n,R,2,,, T | S | S | R \n,R,4,,,"
  expect needs_of(rows, 1) == ["3 R|S|T", "4 R"]
  expect read(header + rows).purchasable() == ["R", "S", "T"]
}

test "a spreadsheet's export is read" {
  text = "\u{feff}part,note,assembly,quantity,waste_percent,setup_loss,alternatives\r\n"
    + "电阻\u{3000},\"10k, 1%\",, 2 ,,,\r\n,,,,,,\r\n"
  expect read(text).needs(1) == [Need { part: "电阻", alternatives: [], pieces: 2 }]
}

test "wide spaces around an assembly or an alternative are ignored" {
  rows = ",探头,2,,,\n\u{3000}探头,R,1,,,S\u{3000}|\u{3000}T\n\u{3000},C,1,,,"
  expect needs_of(rows, 1) == ["1 C", "2 R|S|T"]
}

test "a list that can't be expanded is refused" {
  expect read(header) fails Problem.empty
  expect read(header + ",R,1,,,\n, ,1,,,") fails Problem.unnamed_part(3)
  expect read(header + ",probe,1,,,\nprob,R,1,,,") fails Problem.unused_assembly("prob")
  expect read(header + ",a,1,,,\na,b,1,,,\nb,a,1,,,") fails Problem.cycle(_)
  expect read(header + ",R,1,,,\na,a,1,,,") fails Problem.cycle(_)
  expect read(header + ",a,1,,,R\na,R,1,,,") fails Problem.assembly_with_alternative("a")
  expect read(header + ",a,1,,,\na,R,1,,,a") fails Problem.assembly_with_alternative("a")
}

test "the check on the order refuses an assembly that's too early, or missing" {
  row = read_rows(header + "probe,filter,1,,,")[0]
  order = each((["probe", "filter"], true), (["filter", "probe"], false), (["filter", "x"], false))
  assemblies = Map.of(order.0, name => ("{name}", List<Row>()))
  expect row.is_in_order(assemblies) == order.1
}

test "a number that's out of range is refused" {
  row = each(",R,0,,,", ",R,,,,", ",R,1.5,,,", ",R,1,-1,,", ",R,1,101,,", ",R,1,,-1,")
  expect read(header + row) fails csv.RecordError { line: 2, .. }
}

test "a misspelled column isn't taken to mean no waste" {
  expect read(header.replace("waste_percent", "waste") + ",R,1,5,,") fails csv.RecordError { .. }
}

test "a need's setup loss is that of its own rows, and not its assemblies'" {
  rows = ",R,1,,10,\n,probe,2,,7,\nprobe,R,1,,5,\n,R,1,,3,S\n,C,1,,,"
  needs = read(header + rows).needs(100)
  expect needs.map(need => (need.pieces, need.setup_loss)) == [(322, 15), (103, 3), (100, 0)]
}

const full_header = "assembly,part,quantity,waste_percent,setup_loss,alternatives,one_offer\n"

test "one row's yes is enough to keep a need on one offer" {
  yes = each("yes", "YES", " Yes\u{3000}")
  no = each("no", "No", "")
  rows = ",R,1,,,,{no}\n,probe,1,,,,{no}\nprobe,R,1,,,,{yes}\nprobe,R,1,,,,{no}\n,R,1,,,S,{no}"
  needs = read(full_header + rows).needs(1)
  expect needs.map(need => (need.pieces, need.one_offer)) == [(3, true), (1, false)]
}

test "one_offer is refused if it's unclear, or yes for an assembly" {
  word = each("maybe", "y", "1", "true", "yes no")
  expect read(full_header + ",R,1,,,,{word}") fails Problem.unclear_one_offer(2)
  expect read(full_header + ",a,1,,,,Yes\na,R,1,,,,") fails Problem.assembly_with_one_offer("a")
}

test "a run that's too large is refused" {
  trillion = 1_000_000_000_000
  expect needs_of(",R,1,,,", trillion) == ["1000000000000 R"]
  expect needs_of(",R,{trillion},100,,", trillion) fails Problem.too_many("R")
  expect needs_of(",R,1,,,\n,R,1,,,", trillion) fails Problem.too_many("R")
  expect needs_of(",R,1,,{trillion},\n,R,1,,1,", 1) fails Problem.too_many("R")
}

type Few = Int where 1 <= it <= 3
type Item = Int where 0 <= it <= 4

// Items 0 and 1 are bought, 2 and 3 may be assemblies, and 4 is the module.
data Use { outer: Item, inner: Item, quantity: Few }

fn count_inside(uses: [Use], outer: Int, wanted: Int) -> Int {
  if outer == wanted { return 1 }
  uses.sum(use => if use.outer == outer {
    use.quantity * count_inside(uses, use.inner, wanted)
  } else {
    0
  })
}

test "matches walking the whole tree" (extra: List<Use>, modules: Few) {
  var uses: List<Use> =
    extra.first_items(12).filter(use => use.outer >= 2 and use.inner < use.outer)
  for (outer, inner) in [(2, 0), (2, 1), (3, 2), (4, 3)] {
    uses.push(Use { outer, inner, quantity: 1 })
  }

  names = ["R", "C", "filter", "probe", ""]
  rows = uses.map(use => "{names[use.outer]},{names[use.inner]},{use.quantity},,,").join("\n")
  expected = [0, 1].map(item => "{modules * count_inside(uses, 4, item)} {names[item]}")
  expect needs_of(rows, modules).sorted() == expected.sorted()
}

type Waste = Int where 0 <= it <= 10_000  // in hundredths of a percent
type Loss = Int where 0 <= it <= 9

// An alternative is ignored if `inner` is an assembly.
data WastefulUse { use: Use, waste: Waste, loss: Loss, has_alternative: Bool }

// Returns the pieces that one row takes in the whole run.
fn taken(row: WastefulUse, rows: [WastefulUse], modules: Int) -> Int {
  bare = row.use.quantity
    * if row.use.outer == 4 {
      modules
    } else {
      rows
        .filter(other => other.use.inner == row.use.outer)
        .sum(other => taken(other, rows, modules))
    }

  var wasted = bare * row.waste / 10_000
  if wasted * 10_000 < bare * row.waste { wasted += 1 }
  bare + wasted + row.loss
}

test "a file with waste, losses and alternatives matches a walk from each row up to the module" (
  extra: List<WastefulUse>,
  modules: Few,
) {
  var rows: List<WastefulUse> =
    extra.first_items(12).filter(row => row.use.outer >= 2 and row.use.inner < row.use.outer)
  for (outer, inner) in [(2, 0), (3, 2), (4, 3)] {
    use = Use { outer, inner, quantity: 2 }
    rows.push(WastefulUse { use, waste: 250, loss: 1, has_alternative: false })
  }

  names = ["R", "C", "filter", "probe", ""]
  var text = "", expected = Map<Text, Int>()
  for row in rows {
    Use { outer, inner, quantity } = row.use
    alternative = if inner < 2 and row.has_alternative { "X" } else { "" }
    percent = "{row.waste / 100}.{(row.waste % 100).zero_pad(2)}"
    text.add("{names[outer]},{names[inner]},{quantity},{percent},{row.loss},{alternative}\n")
    if inner < 2 {
      approved = "{names[inner]}|{alternative}"
      expected.get_or_insert(approved.trim_suffix("|"), 0) += taken(row, rows, modules)
    }
  }

  expect needs_of(text, modules).sorted()
    == expected.map((name, pieces) => "{pieces} {name}").sorted()
}

// What someone might type in a column that the program ignores.
table Remark | text: Str {
  nothing    | ""
  ditto      | "\""
  quoted     | "\"10K, 1%\""
  two_lines  | "\"10K\nfit by hand\""
}

// The header is one of the rows that have a remark.
test "whatever quotes a list's remarks have, it's refused or every row is read" {
  before = each(0, 2, 6)
  line_end = each("\n", "\r\n", "\n\n")
  rows: List<Str> = [header.trim(), ",R,1,,,", ",S,1,,,", ",T,1,,,"]
  var text = "", has_ditto = false
  for row in rows {
    remark = each(Remark.all)
    if remark is :ditto { has_ditto = true }
    var cells = row.split(',').list()
    cells.insert(before, remark.text)
    text.add(cells.join(",") + line_end)
  }

  found: List<Text> = read(text).purchasable() catch _ { [] }
  expect found.join(" ") == if has_ditto { "" } else { "R S T" }
}

test "rows that a stray quote joins are named as such, even if that leaves too few cells" {
  text = header.replace("\n", ",maker,note\n") + "\n,R,1,,,,\",a\n,S,1,,,,b,\"\n"
  expect (read(text).purchasable().join(" ") catch e { "{e}" }).starts_with("line 3: this row runs")
}
