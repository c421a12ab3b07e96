// Reads a module's parts list, and expands it into what a production run needs.
import csv
import graph
import unicode
import ./money { Count, PositiveCount }

type Hundredths = Decimal(2)
type Percent = Hundredths where 0 <= it <= 100

// One row of the file. `assembly` is what the part goes into, and is empty for the module itself.
data Row {
  assembly: Text,
  part: Text,
  quantity: PositiveCount,
  waste_percent: Percent?,
  setup_loss: Count?,
  alternatives: Text,
}

Row is csv.Csv

// A row after tidying. `alternatives` is sorted and has no repeats, so that two lines which approve
// the same parts have equal lists.
data Line {
  assembly: Text,
  part: Text,
  quantity: PositiveCount,
  waste_percent: Percent,
  setup_loss: Count,
  alternatives: List<Text>,
}

pub type PartsList {
  // The file's lines, as they were read.
  lines: ProofOnly<List<Line>>,
  // The lines of each assembly.
  assemblies: Map<Text, List<Line>>,
}
  // **Each line is filed once, under its assembly.**
  claim every line in @lines { @assemblies.has(line.assembly) }
  claim every name, filed in @assemblies {
    identical(filed, @lines.filter(line => line.assembly == name))
  }

  // An assembly comes after all those that it goes into, and the module goes into nothing.
  claim @assemblies.has(the_module)
  claim every line in @lines { line.part != the_module and line.is_in_order(@assemblies) }

  // An assembly is made and not bought, so it neither has an alternative nor is one.
  claim every line in @lines {
    (line.alternatives.is_empty() or not @assemblies.has(line.part))
      and every name in line.alternatives { not @assemblies.has(name) }
  }

// Pieces to buy, which may all be of `part` or all be of one of its alternatives.
pub data Need { part: Text, alternatives: List<Text>, pieces: PositiveCount }

pub fn Need.approves(self, part: Str) -> Bool { part == @part or @alternatives.has(part) }

pub type Problem =
  | empty
  | unnamed_part(line: Int)
  | unused_assembly(Text)
  | cycle(List<Text>)
  | assembly_with_alternative(Text)
  | too_many(Text)

pub Problem is Shown {
  fn text(self) -> Text {
    match self {
      :empty => "no row has an empty assembly, so the module has no parts"
      :unnamed_part(line) => "line {line}: the part has no name"
      :unused_assembly(name) => "the assembly {name} doesn't go into the module"
      :cycle(names) => "an assembly contains itself, by way of {names.join(", ")}"
      :assembly_with_alternative(name) =>
        "{name} is an assembly, so it can't have or be an alternative"
      :too_many(name) => "the run needs more than a trillion of {name}"
    }
  }
}

const the_module = ""

fn Line.of(row: Row) -> Line {
  part: Text = unicode.trim(row.part)
  var alternatives = List<Text>()
  for cell in row.alternatives.split('|') {
    name = unicode.trim(cell)
    if not name.is_empty() and name != part { alternatives.push(name) }
  }

  alternatives.sort()
  alternatives.dedup()
  Line {
    assembly: unicode.trim(row.assembly),
    part,
    quantity: row.quantity,
    waste_percent: row.waste_percent else 0,
    setup_loss: row.setup_loss else 0,
    alternatives,
  }
}

// Returns true if the line's assembly is here, and comes before its part if that's an assembly too.
fn Line.is_in_order(self, assemblies: Map<Text, List<Line>>) -> Bool {
  outer = assemblies.position(@assembly) else return false
  outer < (assemblies.position(@part) else return true)
}

fn read_lines(text: Str) -> List<Line> {
  claim if succeeds {
    every line in result { line.part != the_module }
  }

  var reader = csv.named_reader(text, ','), lines = List<Line>()
  while reader.next() {
    if reader.row.all(cell => cell.is_blank()) { continue }
    line = Line.of(reader.decode<Row>(csv.RecordOptions { trim_cells: true }))
    if line.part.is_empty() { fail Problem.unnamed_part(reader.line) }
    lines.push(line)
  }

  lines
}

// Each edge is an assembly and one that it goes into.
fn sort_assemblies(
  assemblies: Map<Text, List<Line>>,
  edges: [(Text, Text)],
) -> Map<Text, List<Line>> {
  claim if succeeds {
    every name, lines in result { assemblies.has(name) and identical(lines, assemblies[name]) }
  }

  match graph.dependency_order(assemblies.keys(), edges) {
    :sorted(names) => Map.of(names, name => (name, assemblies[name]))
    :cycle(names) => fail Problem.cycle(names)
  }
}

pub fn read(text: Str) -> PartsList {
  claim if succeeds { result.lines == read_lines(text) }

  lines = read_lines(text)
  by_assembly = lines.group_by(line => line.assembly)
  if not by_assembly.has(the_module) { fail Problem.empty }

  var edges = List<(Text, Text)>()
  for line in lines {
    if by_assembly.has(line.part) {
      if not line.alternatives.is_empty() { fail Problem.assembly_with_alternative(line.part) }
      edges.push((line.part, line.assembly))
    }

    if line.alternatives.first_where(name => by_assembly.has(name)) is some(name) {
      fail Problem.assembly_with_alternative(name)
    }
  }

  // An assembly that nothing uses is probably misspelled, and its parts would go unquoted.
  used = Set.of(edges.map(edge => edge.0))
  for name, _ in by_assembly {
    if name != the_module and not used.has(name) { fail Problem.unused_assembly(name) }
  }

  assemblies = sort_assemblies(by_assembly, edges)

  // The sort has no claims, and a wrong order would leave parts uncounted.
  if not lines.all(line => line.is_in_order(assemblies)) { panic("the assemblies are sorted") }
  PartsList { lines: proof_only(lines), assemblies }
}

// Returns the pieces that a line uses up in making this many of its assembly.
fn Line.pieces(self, assemblies: Count) -> Count? {
  // The waste is rounded up to a whole piece, and the setup loss comes on top.
  spec ten_thousandths = assemblies * @quantity * (10_000 + @waste_percent.units)
  claim if result is some(pieces) {
    (pieces - @setup_loss - 1) * 10_000 < ten_thousandths <= (pieces - @setup_loss) * 10_000
  } else {
    ten_thousandths > (1_000_000_000_000 - @setup_loss) * 10_000
  }

  // Waste never leaves the line with fewer pieces than the assemblies hold.
  claim if result is some(pieces) { pieces >= assemblies * @quantity }

  with_waste = (i128(assemblies) * @quantity * (10_000 + @waste_percent.units) + 9_999) / 10_000
  Count.of(try Int.of(with_waste + @setup_loss))
}

// Returns what to buy to make this many modules. Rows that approve the same parts are added up.
pub fn PartsList.needs(self, modules: PositiveCount) -> List<Need> {
  var totals = Map<(Text, List<Text>), Count>()
  totals[(the_module, [])] = modules
  for name, lines in @assemblies {
    built = totals.get((name, [])) else panic("an assembly comes after those that it goes into")
    for line in lines {
      pieces = line.pieces(built) else fail Problem.too_many(line.part)
      edit total = totals.get_or_insert((line.part, line.alternatives), 0)
      total = Count.of(total + pieces) else fail Problem.too_many(line.part)
    }
  }

  var needs = List<Need>()
  for (part, alternatives), pieces in totals {
    if not @assemblies.has(part) { needs.push(Need { part, alternatives, pieces }) }
  }

  needs
}

// Returns each part that may be bought, once.
pub fn PartsList.purchasable(self) -> List<Text> {
  var names = Set<Text>()
  for _, lines in @assemblies {
    for line in lines {
      if not @assemblies.has(line.part) { names.add(line.part) }
      names.extend(line.alternatives)
    }
  }

  names.keys()
}
