// Takes the pieces that are already on the shelf off a run's needs, before anything is priced.
import unicode
import ./money { Count, PositiveCount, max_count }
import ./parts { Need, PartsList }

// The usable pieces of each part number.
pub type Shelf = Map<Text, Count>

pub type Problem = malformed | repeated(Text) | assembly(Text) | unlisted(Text)

pub Problem is Shown {
  fn text(self) -> Text {
    match self {
      :malformed => "--have takes PART=COUNT, where COUNT is a whole number from 0 to {max_count}"
      :repeated(part) => "--have gives {part} twice"
      :assembly(name) => "--have gives {name}, which is an assembly"
      :unlisted(name) => "--have gives {name}, which isn't a part or an alternative on the list"
    }
  }
}

fn parse_entry(entry: Str) -> (Text, Count)? {
  (name, some(digits)) = entry.cut_last('=') else return none
  part: Text = unicode.trim(name)
  if part.is_empty() { return none }
  (part, try Count.of(try digits.parse_digits(10)))
}

// Reads the values of --have.
pub fn read(entries: [Text], list: PartsList) -> Shelf {
  listed = Set.of(list.purchasable())
  var shelf: Shelf = Map()
  for entry in entries {
    (part, count) = parse_entry(entry) else fail Problem.malformed
    if shelf.has(part) { fail Problem.repeated(part) }
    if list.is_assembly(part) { fail Problem.assembly(part) }
    if not listed.has(part) { fail Problem.unlisted(part) }
    shelf[part] = count
  }

  shelf
}

// Pieces of `part` that a line takes from the shelf. `line` is its need's position in the list.
pub data Pick { line: Size, own_part: Text, part: Text, pieces: PositiveCount }

// What a run takes from the shelf, and the needs that are left to buy, in the lines' order.
pub type Allocation {
  // The needs before the shelf came off.
  pub readonly needs: ProofOnly<List<Need>>,
  pub readonly picks: List<Pick>,
  pub readonly rest: List<Need>,
}

type Picker {
  needs: [Need],
  left: Shelf,
  // The pieces that each line still needs.
  wanted: List<Count>,
  picks: List<Pick> = [],
}

fn Picker.covers(self, line: Size, part: Str) -> Bool { (@left.get(part) else 0) >= @wanted[line] }

// Gives the line as much of this part as it may use.
fn Picker.pick(edit self, line: Size, part: Str) {
  need = @needs[line]
  pieces = min(@left.get(part) else 0, @wanted[line])
  if pieces == 0 or (need.one_offer and pieces < need.pieces) { return }
  @left[part] -= pieces
  @wanted[line] -= pieces
  @picks.push(Pick { line, own_part: need.part, part, pieces })
}

fn Picker.pick_all(edit self, line: Size) {
  need = @needs[line]
  @pick(line, need.part)
  for part in need.alternatives { @pick(line, part) }
}

// Lines that one part number covers go first, smallest first. So every line that the shelf would
// cover if all were marked `one_offer` is still covered: where a line takes only some of its need
// from a part, too little of that part was left to cover any later line.
pub fn allocate(shelf: Shelf, needs: [Need]) -> Allocation {
  if shelf.is_empty() {
    return Allocation { needs: proof_only(needs), picks: [], rest: needs }
  }

  var picker = Picker { needs, left: shelf, wanted: needs.map(need => need.pieces) }
  lines = List.filled_by(needs.size, line => line).sorted_by(line => needs[line].pieces)
  for line in lines {
    if picker.covers(line, needs[line].part) { picker.pick(line, needs[line].part) }
  }

  for line in lines {
    if needs[line].alternatives.any(part => picker.covers(line, part)) { picker.pick_all(line) }
  }

  for line in lines { picker.pick(line, needs[line].part) }
  for line in lines { picker.pick_all(line) }

  var rest = List<Need>()
  for line, need in needs {
    pieces = picker.wanted[line]
    if pieces > 0 { rest.push(Need { ..need, pieces }) }
  }

  Allocation { needs: proof_only(needs), picks: picker.picks.sorted_by(pick => pick.line), rest }
}
