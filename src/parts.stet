// Reads a module's parts list, and expands it into what a production run needs.
//
// As in README.md, a row is one entry of the file, and a line is all the rows with the same part
// and alternatives. A `Need` is one line's need in one run. Only a `line_number` counts lines of
// text.
part proofs/parts

import csv
import graph
import unicode
import ./money { Count, PositiveCount, max_count }

type Hundredths = Decimal(2)
type Percent = Hundredths where 0 <= it <= 100

// One row of the file. `assembly` is what the part goes into, and is empty for the module itself.
data RawRow {
  assembly: Text,
  part: Text,
  quantity: PositiveCount,
  waste_percent: Percent?,
  setup_loss: Count?,
  alternatives: Text,
  one_offer: Text = "",
}

RawRow is csv.Csv

// A row after tidying. `alternatives` is sorted and has no repeats, so that two rows which approve
// the same parts have equal lists.
data Row {
  assembly: Text,
  part: Text,
  quantity: PositiveCount,
  waste_percent: Percent,
  setup_loss: Count,
  alternatives: List<Text>,
  one_offer: Bool,
}

// What the rows of one need say about splitting it between offers.
data SplitRules { setup_loss: Count = 0, one_offer: Bool = false }

pub type PartsList {
  // The file's rows, as they were read.
  rows: ProofOnly<List<Row>>,
  // The rows of each assembly.
  assemblies: Map<Text, List<Row>>,
  // This leaves out the needs whose rows say nothing about it.
  split_rules: Map<Approved, SplitRules>,
}
  // **Each row is filed once, under its assembly.**
  claim every row in @rows { @assemblies.has(row.assembly) }
  claim every name, filed in @assemblies {
    identical(filed, @rows.filter(row => row.assembly == name))
  }

  // An assembly comes after all those that it goes into, and the module goes into nothing.
  claim @assemblies.has(the_module)
  claim every row in @rows { row.part != the_module and row.is_in_order(@assemblies) }

  // An assembly is made and not bought, so it neither has an alternative nor is one.
  claim every row in @rows {
    (row.alternatives.is_empty() or not @assemblies.has(row.part))
      and every name in row.alternatives { not @assemblies.has(name) }
  }

  claim every key: Approved {
    (@split_rules.get(key) else SplitRules {}).is_for(key, @rows)
  }

// A line's pieces, of `part` or its alternatives. They include `setup_loss` once, and each offer
// after the first adds it again. Once the shelf has come off, they may be fewer than `setup_loss`.
pub data Need {
  part: Text,
  alternatives: List<Text>,
  pieces: PositiveCount,
  setup_loss: Count = 0,
  one_offer: Bool = false,
}

pub fn Need.approves(self, part: Str) -> Bool { part == @part or @alternatives.has(part) }

// Returns its own part, and then its alternatives.
pub fn Need.approved_parts(self) -> List<Text> { [@part] + @alternatives }

// Returns the fewest pieces that it may take from one offer, or of one part on the shelf.
pub fn Need.least_share(self) -> PositiveCount {
  if @one_offer { @pieces } else { 1 }
}

pub type Problem =
  | empty
  | joined_rows(line_number: Int)
  | unnamed_part(line_number: Int)
  | unused_assembly(Text)
  | cycle(List<Text>)
  | assembly_with_alternative(Text)
  | unclear_one_offer(line_number: Int)
  | assembly_with_one_offer(Text)
  | too_many(Text)

pub Problem is Shown {
  fn text(self) -> Text {
    match self {
      :empty => "no row has an empty assembly, so the module has no parts"
      :joined_rows(line_number) => "line {line_number}: this row runs over lines that look like rows, so look for a stray quote"
      :unnamed_part(line_number) => "line {line_number}: the part has no name"
      :unused_assembly(name) => "the assembly {name} doesn't go into the module"
      :cycle(names) => "an assembly contains itself, by way of {names.join(", ")}"
      :assembly_with_alternative(name) =>
        "{name} is an assembly, so it can't have or be an alternative"
      :unclear_one_offer(line_number) => "line {line_number}: one_offer must be yes, no or empty"
      :assembly_with_one_offer(name) => "{name} is an assembly, so its one_offer can't be yes"
      :too_many(name) => "the run needs more than a trillion of {name}"
    }
  }
}

const the_module = ""

table is_yes(word: Str) -> Bool? {
  "yes"      => true
  "no" or "" => false
  else       => none
}

fn Row.of(raw: RawRow, line_number: Int) -> Row {
  one_offer = is_yes(unicode.trim(raw.one_offer).lower_ascii())
    else fail Problem.unclear_one_offer(line_number)
  part: Text = unicode.trim(raw.part)
  var alternatives = List<Text>()
  for cell in raw.alternatives.split('|') {
    name = unicode.trim(cell)
    if not name.is_empty() and name != part { alternatives.push(name) }
  }

  alternatives.sort()
  alternatives.dedup()
  Row {
    assembly: unicode.trim(raw.assembly),
    part,
    quantity: raw.quantity,
    waste_percent: raw.waste_percent else 0,
    setup_loss: raw.setup_loss else 0,
    alternatives,
    one_offer,
  }
}

// Returns true if the row's assembly is here, and comes before its part if that's an assembly too.
fn Row.is_in_order(self, assemblies: Map<Text, List<Row>>) -> Bool {
  outer = assemblies.position(@assembly) else return false
  outer < (assemblies.position(@part) else return true)
}

fn decode_row(reader: csv.Reader) -> RawRow {
  reader.decode<RawRow>(csv.RecordOptions {
    trim_cells: true,
    allow_missing: ["one_offer"],
  }) catch e {
    // lib/csv says that a number isn't whole if it's too long for an Int.
    least = match e.column {
      "quantity" => 1
      "setup_loss" => 0
      else => fail e
    }

    cell = reader.get(e.column) else fail e
    if not money.is_whole_number(cell.trim()) { fail e }
    fail csv.RecordError { ..e, message: "must be {least} to {max_count}" }
  }
}

// Two stray quotes, such as ditto marks, make one cell of all that's between them.
fn looks_like_several_rows(cells: [Text], columns: Size) -> Bool {
  cells.join(",").lines().count(line => line.count(",") >= columns - 1) >= 2
}

// This reads the header as a row, and allows any number of cells, since a stray quote can spoil
// both.
fn refuse_joined_rows(text: Str) {
  if not text.has('"') { return }
  var reader = csv.reader(text, ','), columns: Size = 0

  // Text that isn't CSV is reported when the rows are read, so that the first mistake comes first.
  while (reader.next() catch _ { false }) {
    if columns == 0 { columns = reader.row.size }
    if looks_like_several_rows(reader.row, columns) { fail Problem.joined_rows(reader.line) }
  }
}

fn read_rows(text: Str) -> List<Row> {
  claim if succeeds {
    every row in result { row.part != the_module }
  }

  refuse_joined_rows(text)
  var reader = csv.named_reader(text, ','), rows = List<Row>()
  while reader.next() {
    if reader.row.all(cell => cell.is_blank()) { continue }
    row = Row.of(decode_row(reader), reader.line)
    if row.part.is_empty() { fail Problem.unnamed_part(reader.line) }
    rows.push(row)
  }

  rows
}

// Each edge is an assembly and one that it goes into.
fn sort_assemblies(
  assemblies: Map<Text, List<Row>>,
  edges: [(Text, Text)],
) -> Map<Text, List<Row>> {
  claim if succeeds {
    every name, rows in result { assemblies.has(name) and identical(rows, assemblies[name]) }
  }

  match graph.dependency_order(assemblies.keys(), edges) {
    :sorted(names) => Map.of(names, name => (name, assemblies[name]))
    :cycle(names) => fail Problem.cycle(names)
  }
}

fn split_rules_of(rows: [Row]) -> Map<Approved, SplitRules> {
  claim if succeeds {
    every key: Approved { (result.get(key) else SplitRules {}).is_for(key, rows) }
  }

  var by_need = Map<Approved, SplitRules>()
  for done, row in rows {
    invariant every key: Approved {
      (by_need.get(key) else SplitRules {}).is_for(key, rows[..done])
    }

    if row.setup_loss == 0 and not row.one_offer { continue }
    edit rules = by_need.get_or_insert((row.part, row.alternatives), SplitRules {})
    rules.setup_loss =
      Count.of(rules.setup_loss + row.setup_loss) else fail Problem.too_many(row.part)
    if row.one_offer { rules.one_offer = true }
  }

  by_need
}

pub fn read(text: Str) -> PartsList {
  claim if succeeds { result.rows == read_rows(text) }

  rows = read_rows(text)
  by_assembly = rows.group_by(row => row.assembly)
  if not by_assembly.has(the_module) { fail Problem.empty }

  var edges = List<(Text, Text)>()
  for row in rows {
    if by_assembly.has(row.part) {
      if not row.alternatives.is_empty() { fail Problem.assembly_with_alternative(row.part) }
      if row.one_offer { fail Problem.assembly_with_one_offer(row.part) }
      edges.push((row.part, row.assembly))
    }

    if row.alternatives.first_where(name => by_assembly.has(name)) is some(name) {
      fail Problem.assembly_with_alternative(name)
    }
  }

  // An assembly that nothing uses is probably misspelled, and its parts would go unquoted.
  used = Set.of(edges.map(edge => edge.0))
  for name, _ in by_assembly {
    if name != the_module and not used.has(name) { fail Problem.unused_assembly(name) }
  }

  assemblies = sort_assemblies(by_assembly, edges)

  // The sort has no claims, and a wrong order would leave parts uncounted.
  if not rows.all(row => row.is_in_order(assemblies)) { panic("the assemblies are sorted") }
  PartsList { rows: proof_only(rows), assemblies, split_rules: split_rules_of(rows) }
}

// ## What a run needs
// These definitions go by the file's rows, and not by how `totals` adds them up.

// A part and its alternatives.
type Approved = (Text, List<Text>)

// The pieces that a row uses up in making this many of its assembly.
spec fn Row.uses(self, assemblies: Int) -> Int {
  (assemblies * @quantity * (10_000 + @waste_percent.units)).ceil_div(10_000) + @setup_loss
}

// How many of an assembly a run makes, which is what all the rows that name it use up.
spec fn PartsList.made(self, assembly: Text, modules: Int) -> Int {
  @made_for(@rows.size, assembly, modules)
}

// The same, for just the first `count` rows that may name it.
spec fn PartsList.made_for(self, count: Int, assembly: Text, modules: Int) -> Int {
  decreases (@assemblies.position(assembly) else @assemblies.size, count)

  if assembly == the_module { return modules }
  if not 0 < count <= @rows.size { return 0 }
  row = @rows[count - 1]
  earlier = @made_for(count - 1, assembly, modules)
  if row.part != assembly { return earlier }
  earlier + row.uses(@made_for(@rows.size, row.assembly, modules))
}

// What a row uses up in the whole run if it approves exactly these parts, and otherwise 0.
spec fn PartsList.used_by(self, row: Row, key: Approved, modules: Int) -> Int {
  if (row.part, row.alternatives) == key { row.uses(@made(row.assembly, modules)) } else { 0 }
}

spec fn PartsList.used(self, key: Approved, modules: Int) -> Int {
  @rows.sum(row => @used_by(row, key, modules))
}

// The setup loss is that of the need's own rows, and any one of them can forbid a split.
spec fn SplitRules.is_for(self, key: Approved, rows: [Row]) -> Bool {
  @setup_loss
      == rows.sum(row => if (row.part, row.alternatives) == key { row.setup_loss } else { 0 })
    and @one_offer == rows.any(row => (row.part, row.alternatives) == key and row.one_offer)
}

// Each need is the sum of its rows, and each row of a bought part is in exactly one need.
pub spec fn PartsList.adds_up_to(self, needs: [Need], modules: Int) -> Bool {
  needs.all_distinct(need => (need.part, need.alternatives))
    and (every need in needs {
      not @assemblies.has(need.part)
        and need.pieces == @used((need.part, need.alternatives), modules)
        and SplitRules { setup_loss: need.setup_loss, one_offer: need.one_offer }.is_for(
          (need.part, need.alternatives),
          @rows,
        )
    })
    and every row in @rows {
      @assemblies.has(row.part) or any need in needs {
        need.part == row.part and need.alternatives == row.alternatives
      }
    }
}

// ## Expanding the list

// Returns the pieces that a row uses up in making this many of its assembly.
fn Row.pieces(self, assemblies: Count) -> Count? {
  claim if result is some(pieces) { pieces == @uses(assemblies) }

  // The waste is rounded up to a whole piece, and the setup loss comes on top.
  spec ten_thousandths = assemblies * @quantity * (10_000 + @waste_percent.units)
  claim if result is some(pieces) {
    (pieces - @setup_loss - 1) * 10_000 < ten_thousandths <= (pieces - @setup_loss) * 10_000
  } else {
    ten_thousandths > (1_000_000_000_000 - @setup_loss) * 10_000
  }

  // Waste never leaves the row with fewer pieces than the assemblies hold.
  claim if result is some(pieces) { pieces >= assemblies * @quantity }

  with_waste = (i128(assemblies) * @quantity * (10_000 + @waste_percent.units) + 9_999) / 10_000
  Count.of(try Int.of(with_waste + @setup_loss))
}

// Returns how many of each part and assembly a run uses.
fn PartsList.totals(self, modules: PositiveCount) -> Map<Approved, Count> {
  claim if succeeds {
    every key: Approved {
      (result.get(key) else 0) == at_start(key, modules) + @used(key, modules)
    }
  }

  claim if succeeds {
    every row in @rows {
      (result.get((row.part, row.alternatives)) else 0) >= modules * row.quantity
    }
  }

  var totals = Map<Approved, Count>()
  totals[(the_module, [])] = modules
  for at in 0..@assemblies.size {
    invariant every _, total in totals { total >= modules }
    invariant every i in 0..at { @made(@assemblies.key_at(i), modules) >= modules }
    invariant every key: Approved {
      (totals.get(key) else 0) == at_start(key, modules) + @used_before(at, key, modules)
    }

    name = @assemblies.key_at(at)
    rows = @assemblies.value_at(at)
    built = totals.get((name, [])) else panic("an assembly comes after those that it goes into")
    prove built == @made(name, modules) by { is_complete_in_turn(self, at, modules) }
    for done, row in rows {
      invariant every _, total in totals { total >= modules }
      invariant every key: Approved {
        (totals.get(key) else 0)
          == at_start(key, modules)
            + @used_before(at, key, modules)
            + rows[..done].sum(earlier => @used_by(earlier, key, modules))
      }

      pieces = row.pieces(built) else fail Problem.too_many(row.part)
      edit total = totals.get_or_insert((row.part, row.alternatives), 0)
      total = Count.of(total + pieces) else fail Problem.too_many(row.part)
    }
  }

  prove every key: Approved {
    @used_before(@assemblies.size, key, modules) == @used(key, modules)
  } by {
    assemblies_add_up(self, key, modules)
  }

  prove every row in @rows { @made(row.assembly, modules) >= modules }
  prove every row in @rows {
    @used((row.part, row.alternatives), modules) >= modules * row.quantity
  } by {
    no_row_is_lost(self, row, modules)
  }

  totals
}

// Returns what to buy to make this many modules. Rows that approve the same parts are added up.
pub fn PartsList.needs(self, modules: PositiveCount) -> List<Need> {
  // **The needs add up every row, through every assembly, with all of the waste on the way.**
  claim if succeeds { @adds_up_to(result, modules) }

  // However deep a row is, no module goes without its pieces.
  claim if succeeds {
    every row in @rows {
      @assemblies.has(row.part) or any need in result {
        need.part == row.part and need.pieces >= modules * row.quantity
      }
    }
  }

  var needs = List<Need>()
  for (part, alternatives), pieces in @totals(modules) {
    if @assemblies.has(part) { continue }
    rules = @split_rules.get((part, alternatives)) else SplitRules {}
    SplitRules { setup_loss, one_offer } = rules
    needs.push(Need { part, alternatives, pieces, setup_loss, one_offer })
  }

  needs
}

pub fn PartsList.is_assembly(self, name: Str) -> Bool { @assemblies.has(name) }

spec fn PartsList.is_asked_about(self, row: Row, names: [Text]) -> Bool {
  (@assemblies.has(row.part) or names.has(row.part))
    and every name in row.alternatives { names.has(name) }
}

// Returns each part that may be bought, once.
pub fn PartsList.purchasable(self) -> List<Text> {
  // No part or alternative is left out of the questions.
  claim every row in @rows { @is_asked_about(row, result) }

  var names = Set<Text>()
  for _, rows in @assemblies {
    invariant every row in @rows {
      _rest.has(row.assembly) or @is_asked_about(row, names.keys())
    }

    spec before = names.keys()
    for done, row in rows {
      invariant every name in before { names.has(name) }
      invariant every earlier in rows[..done] { @is_asked_about(earlier, names.keys()) }

      if not @assemblies.has(row.part) { names.add(row.part) }
      names.extend(row.alternatives)
    }
  }

  names.keys()
}
