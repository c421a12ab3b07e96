// Reads a module's parts list, and expands it into what a production run needs.
part proofs/parts

import csv
import graph
import unicode
import ./money { Count, PositiveCount, max_count }

type Hundredths = Decimal(2)
type Percent = Hundredths where 0 <= it <= 100

// One row of the file. `assembly` is what the part goes into, and is empty for the module itself.
data Row {
  assembly: Text,
  part: Text,
  quantity: PositiveCount,
  waste_percent: Percent?,
  setup_loss: Count?,
  alternatives: Text,
  one_offer: Text = "",
}

Row is csv.Csv

// A row after tidying. `alternatives` is sorted and has no repeats, so that two lines which approve
// the same parts have equal lists.
data Line {
  assembly: Text,
  part: Text,
  quantity: PositiveCount,
  waste_percent: Percent,
  setup_loss: Count,
  alternatives: List<Text>,
  one_offer: Bool,
}

// What the rows of one need say about splitting it between offers.
data Handling { setup_loss: Count = 0, one_offer: Bool = false }

pub type PartsList {
  // The file's lines, as they were read.
  lines: ProofOnly<List<Line>>,
  // The lines of each assembly.
  assemblies: Map<Text, List<Line>>,
  // This leaves out the needs whose rows say nothing about it.
  handling: Map<Approved, Handling>,
}
  // **Each line is filed once, under its assembly.**
  claim every line in @lines { @assemblies.has(line.assembly) }
  claim every name, filed in @assemblies {
    identical(filed, @lines.filter(line => line.assembly == name))
  }

  // An assembly comes after all those that it goes into, and the module goes into nothing.
  claim @assemblies.has(the_module)
  claim every line in @lines { line.part != the_module and line.is_in_order(@assemblies) }

  // An assembly is made and not bought, so it neither has an alternative nor is one.
  claim every line in @lines {
    (line.alternatives.is_empty() or not @assemblies.has(line.part))
      and every name in line.alternatives { not @assemblies.has(name) }
  }

  claim every key: Approved { (@handling.get(key) else Handling {}).is_for(key, @lines) }

// Pieces to buy, of `part` or its alternatives. They include `setup_loss` once, and each offer
// after the first adds it again. Once the shelf has come off, they may be fewer than `setup_loss`.
pub data Need {
  part: Text,
  alternatives: List<Text>,
  pieces: PositiveCount,
  setup_loss: Count = 0,
  one_offer: Bool = false,
}

pub fn Need.approves(self, part: Str) -> Bool { part == @part or @alternatives.has(part) }

// Returns its own part, and then its alternatives.
pub fn Need.approved_parts(self) -> List<Text> { [@part] + @alternatives }

// Returns the fewest pieces that it may take from one offer, or of one part on the shelf.
pub fn Need.least_share(self) -> PositiveCount {
  if @one_offer { @pieces } else { 1 }
}

pub type Problem =
  | empty
  | joined_rows(line: Int)
  | unnamed_part(line: Int)
  | unused_assembly(Text)
  | cycle(List<Text>)
  | assembly_with_alternative(Text)
  | unclear_one_offer(line: Int)
  | assembly_with_one_offer(Text)
  | too_many(Text)

pub Problem is Shown {
  fn text(self) -> Text {
    match self {
      :empty => "no row has an empty assembly, so the module has no parts"
      :joined_rows(line) =>
        "line {line}: this row runs over lines that look like rows, so look for a stray quote"
      :unnamed_part(line) => "line {line}: the part has no name"
      :unused_assembly(name) => "the assembly {name} doesn't go into the module"
      :cycle(names) => "an assembly contains itself, by way of {names.join(", ")}"
      :assembly_with_alternative(name) =>
        "{name} is an assembly, so it can't have or be an alternative"
      :unclear_one_offer(line) => "line {line}: one_offer must be yes, no or empty"
      :assembly_with_one_offer(name) => "{name} is an assembly, so its one_offer can't be yes"
      :too_many(name) => "the run needs more than a trillion of {name}"
    }
  }
}

const the_module = ""

table is_yes(word: Str) -> Bool? {
  "yes"      => true
  "no" or "" => false
  else       => none
}

fn Line.of(row: Row, line_number: Int) -> Line {
  one_offer = is_yes(unicode.trim(row.one_offer).lower_ascii())
    else fail Problem.unclear_one_offer(line_number)
  part: Text = unicode.trim(row.part)
  var alternatives = List<Text>()
  for cell in row.alternatives.split('|') {
    name = unicode.trim(cell)
    if not name.is_empty() and name != part { alternatives.push(name) }
  }

  alternatives.sort()
  alternatives.dedup()
  Line {
    assembly: unicode.trim(row.assembly),
    part,
    quantity: row.quantity,
    waste_percent: row.waste_percent else 0,
    setup_loss: row.setup_loss else 0,
    alternatives,
    one_offer,
  }
}

// Returns true if the line's assembly is here, and comes before its part if that's an assembly too.
fn Line.is_in_order(self, assemblies: Map<Text, List<Line>>) -> Bool {
  outer = assemblies.position(@assembly) else return false
  outer < (assemblies.position(@part) else return true)
}

fn read_row(reader: csv.Reader) -> Row {
  reader.decode<Row>(csv.RecordOptions { trim_cells: true, allow_missing: ["one_offer"] }) catch e {
    // lib/csv says that a number isn't whole if it's too long for an Int.
    least = match e.column {
      "quantity" => 1
      "setup_loss" => 0
      else => fail e
    }

    cell = reader.get(e.column) else fail e
    if not money.is_whole_number(cell.trim()) { fail e }
    fail csv.RecordError { ..e, message: "must be {least} to {max_count}" }
  }
}

// Two stray quotes, such as ditto marks, make one cell of all that's between them.
fn looks_like_several_rows(cells: [Text], columns: Size) -> Bool {
  cells.join(",").lines().count(line => line.count(",") >= columns - 1) >= 2
}

// This reads the header as a row, and allows any number of cells, since a stray quote can spoil
// both.
fn refuse_joined_rows(text: Str) {
  if not text.has('"') { return }
  var reader = csv.reader(text, ','), columns: Size = 0

  // Text that isn't CSV is reported when the rows are read, so that the first mistake comes first.
  while (reader.next() catch _ { false }) {
    if columns == 0 { columns = reader.row.size }
    if looks_like_several_rows(reader.row, columns) { fail Problem.joined_rows(reader.line) }
  }
}

fn read_lines(text: Str) -> List<Line> {
  claim if succeeds {
    every line in result { line.part != the_module }
  }

  refuse_joined_rows(text)
  var reader = csv.named_reader(text, ','), lines = List<Line>()
  while reader.next() {
    if reader.row.all(cell => cell.is_blank()) { continue }
    line = Line.of(read_row(reader), reader.line)
    if line.part.is_empty() { fail Problem.unnamed_part(reader.line) }
    lines.push(line)
  }

  lines
}

// Each edge is an assembly and one that it goes into.
fn sort_assemblies(
  assemblies: Map<Text, List<Line>>,
  edges: [(Text, Text)],
) -> Map<Text, List<Line>> {
  claim if succeeds {
    every name, lines in result { assemblies.has(name) and identical(lines, assemblies[name]) }
  }

  match graph.dependency_order(assemblies.keys(), edges) {
    :sorted(names) => Map.of(names, name => (name, assemblies[name]))
    :cycle(names) => fail Problem.cycle(names)
  }
}

fn handling_of(lines: [Line]) -> Map<Approved, Handling> {
  claim if succeeds {
    every key: Approved { (result.get(key) else Handling {}).is_for(key, lines) }
  }

  var by_need = Map<Approved, Handling>()
  for done, line in lines {
    invariant every key: Approved {
      (by_need.get(key) else Handling {}).is_for(key, lines[..done])
    }

    if line.setup_loss == 0 and not line.one_offer { continue }
    edit handling = by_need.get_or_insert((line.part, line.alternatives), Handling {})
    handling.setup_loss =
      Count.of(handling.setup_loss + line.setup_loss) else fail Problem.too_many(line.part)
    if line.one_offer { handling.one_offer = true }
  }

  by_need
}

pub fn read(text: Str) -> PartsList {
  claim if succeeds { result.lines == read_lines(text) }

  lines = read_lines(text)
  by_assembly = lines.group_by(line => line.assembly)
  if not by_assembly.has(the_module) { fail Problem.empty }

  var edges = List<(Text, Text)>()
  for line in lines {
    if by_assembly.has(line.part) {
      if not line.alternatives.is_empty() { fail Problem.assembly_with_alternative(line.part) }
      if line.one_offer { fail Problem.assembly_with_one_offer(line.part) }
      edges.push((line.part, line.assembly))
    }

    if line.alternatives.first_where(name => by_assembly.has(name)) is some(name) {
      fail Problem.assembly_with_alternative(name)
    }
  }

  // An assembly that nothing uses is probably misspelled, and its parts would go unquoted.
  used = Set.of(edges.map(edge => edge.0))
  for name, _ in by_assembly {
    if name != the_module and not used.has(name) { fail Problem.unused_assembly(name) }
  }

  assemblies = sort_assemblies(by_assembly, edges)

  // The sort has no claims, and a wrong order would leave parts uncounted.
  if not lines.all(line => line.is_in_order(assemblies)) { panic("the assemblies are sorted") }
  PartsList { lines: proof_only(lines), assemblies, handling: handling_of(lines) }
}

// ## What a run needs
// These definitions go by the file's lines, and not by how `totals` adds them up.

// A part and its alternatives.
type Approved = (Text, List<Text>)

// The pieces that a line uses up in making this many of its assembly.
spec fn Line.uses(self, assemblies: Int) -> Int {
  (assemblies * @quantity * (10_000 + @waste_percent.units)).ceil_div(10_000) + @setup_loss
}

// How many of an assembly a run makes, which is what all the lines that name it use up.
spec fn PartsList.made(self, assembly: Text, modules: Int) -> Int {
  @made_for(@lines.size, assembly, modules)
}

// The same, for just the first `count` lines that may name it.
spec fn PartsList.made_for(self, count: Int, assembly: Text, modules: Int) -> Int {
  decreases (@assemblies.position(assembly) else @assemblies.size, count)

  if assembly == the_module { return modules }
  if not 0 < count <= @lines.size { return 0 }
  line = @lines[count - 1]
  earlier = @made_for(count - 1, assembly, modules)
  if line.part != assembly { return earlier }
  earlier + line.uses(@made_for(@lines.size, line.assembly, modules))
}

// What a line uses up in the whole run if it approves exactly these parts, and otherwise 0.
spec fn PartsList.share(self, line: Line, key: Approved, modules: Int) -> Int {
  if (line.part, line.alternatives) == key { line.uses(@made(line.assembly, modules)) } else { 0 }
}

spec fn PartsList.used(self, key: Approved, modules: Int) -> Int {
  @lines.sum(line => @share(line, key, modules))
}

// The setup loss is that of the need's own lines, and any one of them can forbid a split.
spec fn Handling.is_for(self, key: Approved, lines: [Line]) -> Bool {
  @setup_loss
      == lines.sum(line => if (line.part, line.alternatives) == key { line.setup_loss } else { 0 })
    and @one_offer == lines.any(line => (line.part, line.alternatives) == key and line.one_offer)
}

// Each need is the sum of its lines, and each line of a bought part is in exactly one need.
pub spec fn PartsList.adds_up_to(self, needs: [Need], modules: Int) -> Bool {
  needs.all_distinct(need => (need.part, need.alternatives))
    and (every need in needs {
      not @assemblies.has(need.part)
        and need.pieces == @used((need.part, need.alternatives), modules)
        and Handling { setup_loss: need.setup_loss, one_offer: need.one_offer }.is_for(
          (need.part, need.alternatives),
          @lines,
        )
    })
    and every line in @lines {
      @assemblies.has(line.part) or any need in needs {
        need.part == line.part and need.alternatives == line.alternatives
      }
    }
}

// ## Expanding the list

// Returns the pieces that a line uses up in making this many of its assembly.
fn Line.pieces(self, assemblies: Count) -> Count? {
  claim if result is some(pieces) { pieces == @uses(assemblies) }

  // The waste is rounded up to a whole piece, and the setup loss comes on top.
  spec ten_thousandths = assemblies * @quantity * (10_000 + @waste_percent.units)
  claim if result is some(pieces) {
    (pieces - @setup_loss - 1) * 10_000 < ten_thousandths <= (pieces - @setup_loss) * 10_000
  } else {
    ten_thousandths > (1_000_000_000_000 - @setup_loss) * 10_000
  }

  // Waste never leaves the line with fewer pieces than the assemblies hold.
  claim if result is some(pieces) { pieces >= assemblies * @quantity }

  with_waste = (i128(assemblies) * @quantity * (10_000 + @waste_percent.units) + 9_999) / 10_000
  Count.of(try Int.of(with_waste + @setup_loss))
}

// Returns how many of each part and assembly a run uses.
fn PartsList.totals(self, modules: PositiveCount) -> Map<Approved, Count> {
  claim if succeeds {
    every key: Approved {
      (result.get(key) else 0) == at_start(key, modules) + @used(key, modules)
    }
  }

  claim if succeeds {
    every line in @lines {
      (result.get((line.part, line.alternatives)) else 0) >= modules * line.quantity
    }
  }

  var totals = Map<Approved, Count>()
  totals[(the_module, [])] = modules
  for at in 0..@assemblies.size {
    invariant every _, total in totals { total >= modules }
    invariant every i in 0..at { @made(@assemblies.key_at(i), modules) >= modules }
    invariant every key: Approved {
      (totals.get(key) else 0) == at_start(key, modules) + @used_before(at, key, modules)
    }

    name = @assemblies.key_at(at)
    lines = @assemblies.value_at(at)
    built = totals.get((name, [])) else panic("an assembly comes after those that it goes into")
    prove built == @made(name, modules) by { is_complete_in_turn(self, at, modules) }
    for done, line in lines {
      invariant every _, total in totals { total >= modules }
      invariant every key: Approved {
        (totals.get(key) else 0)
          == at_start(key, modules)
            + @used_before(at, key, modules)
            + lines[..done].sum(earlier => @share(earlier, key, modules))
      }

      pieces = line.pieces(built) else fail Problem.too_many(line.part)
      edit total = totals.get_or_insert((line.part, line.alternatives), 0)
      total = Count.of(total + pieces) else fail Problem.too_many(line.part)
    }
  }

  prove every key: Approved {
    @used_before(@assemblies.size, key, modules) == @used(key, modules)
  } by {
    assemblies_add_up(self, key, modules)
  }

  prove every line in @lines { @made(line.assembly, modules) >= modules }
  prove every line in @lines {
    @used((line.part, line.alternatives), modules) >= modules * line.quantity
  } by {
    no_line_is_lost(self, line, modules)
  }

  totals
}

// Returns what to buy to make this many modules. Rows that approve the same parts are added up.
pub fn PartsList.needs(self, modules: PositiveCount) -> List<Need> {
  // **The needs add up every line, through every assembly, with all of the waste on the way.**
  claim if succeeds { @adds_up_to(result, modules) }

  // However deep a line is, no module goes without its pieces.
  claim if succeeds {
    every line in @lines {
      @assemblies.has(line.part) or any need in result {
        need.part == line.part and need.pieces >= modules * line.quantity
      }
    }
  }

  var needs = List<Need>()
  for (part, alternatives), pieces in @totals(modules) {
    if @assemblies.has(part) { continue }
    handling = @handling.get((part, alternatives)) else Handling {}
    Handling { setup_loss, one_offer } = handling
    needs.push(Need { part, alternatives, pieces, setup_loss, one_offer })
  }

  needs
}

pub fn PartsList.is_assembly(self, name: Str) -> Bool { @assemblies.has(name) }

spec fn PartsList.is_asked_about(self, line: Line, names: [Text]) -> Bool {
  (@assemblies.has(line.part) or names.has(line.part))
    and every name in line.alternatives { names.has(name) }
}

// Returns each part that may be bought, once.
pub fn PartsList.purchasable(self) -> List<Text> {
  // No part or alternative is left out of the questions.
  claim every line in @lines { @is_asked_about(line, result) }

  var names = Set<Text>()
  for _, lines in @assemblies {
    invariant every line in @lines {
      _rest.has(line.assembly) or @is_asked_about(line, names.keys())
    }

    spec before = names.keys()
    for done, line in lines {
      invariant every name in before { names.has(name) }
      invariant every earlier in lines[..done] { @is_asked_about(earlier, names.keys()) }

      if not @assemblies.has(line.part) { names.add(line.part) }
      names.extend(line.alternatives)
    }
  }

  names.keys()
}
