// Takes the pieces that are already on the shelf off a run's needs.
import unicode
import ./money { Count, PositiveCount, max_count }
import ./parts { Need, PartsList }
import ./trades

// The usable pieces of each part number.
pub type Shelf = Map<Text, Count>

pub type Problem = malformed | repeated(Text) | assembly(Text) | unlisted(Text)

pub Problem is Shown {
  fn text(self) -> Text {
    match self {
      :malformed => "--have takes PART=COUNT, where COUNT is a whole number from 0 to {max_count}"
      :repeated(part) => "--have gives {part} twice"
      :assembly(name) => "--have gives {name}, which is an assembly"
      :unlisted(name) => "--have gives {name}, which isn't a part or an alternative on the list"
    }
  }
}

fn parse_entry(entry: Str) -> (Text, Count)? {
  (name, some(digits)) = entry.cut_last('=') else return none
  part: Text = unicode.trim(name)
  if part.is_empty() { return none }
  (part, try Count.of(try digits.parse_digits(10)))
}

// Reads the values of --have.
pub fn read(entries: [Text], list: PartsList) -> Shelf {
  claim if succeeds { result.size == entries.size }

  listed = Set.of(list.purchasable())
  var shelf: Shelf = Map()
  for entry in entries {
    (part, count) = parse_entry(entry) else fail Problem.malformed
    if shelf.has(part) { fail Problem.repeated(part) }
    if list.is_assembly(part) { fail Problem.assembly(part) }
    if not listed.has(part) { fail Problem.unlisted(part) }
    shelf[part] = count
  }

  shelf
}

// Pieces of `part` that a line takes from the shelf. `line` is its need's position in the list.
pub data Pick { line: Size, own_part: Text, part: Text, pieces: PositiveCount }

// What a run takes from the shelf, and the needs that are left to buy, in the lines' order.
pub type Allocation {
  // The shelf and the needs, before anything was taken.
  pub readonly shelf: ProofOnly<Shelf>,
  pub readonly needs: ProofOnly<List<Need>>,
  pub readonly picks: List<Pick>,
  pub readonly rest: List<Need>,
  rest_lines: ProofOnly<List<Int>>,
}
  // **No piece is taken twice.**
  claim every part: Text { taken_of(@picks, part) <= (@shelf.get(part) else 0) }

  // **A line takes only parts that it approves, and a `one_offer` line takes its need in one
  // pick.**
  claim every pick in @picks { pick.suits(@needs) }

  // **Each line's picks and its rest add up to its need,** and nothing else about it changes.
  claim every line, need in @needs { taken_by(@picks, line) <= need.pieces }
  claim is_rest(@rest, @rest_lines, @needs, @picks)

  // **Nothing is left to buy for a line while pieces that it may use stay on the shelf.**
  claim every need in @rest {
    every part, count in @shelf {
      if part == need.part or need.alternatives.has(part) {
        count - taken_of(@picks, part) < if need.one_offer { need.pieces } else { 1 }
      }
    }
  }

spec fn taken_of(picks: [Pick], part: Text) -> Int {
  picks.sum(pick => if pick.part == part { pick.pieces } else { 0 })
}

spec fn taken_by(picks: [Pick], line: Int) -> Int {
  picks.sum(pick => if pick.line == line { pick.pieces } else { 0 })
}

spec fn Pick.suits(self, needs: [Need]) -> Bool {
  needs.get(@line) is some(need)
    and @own_part == need.part
    and (@part == need.part or need.alternatives.has(@part))
    and (@pieces == need.pieces or not need.one_offer)
}

// `rest` has one need for each line that the picks don't cover, and `lines` has their positions.
spec fn is_rest(rest: [Need], lines: [Int], needs: [Need], picks: [Pick]) -> Bool {
  lines.size == rest.size
    and (every at in 1..lines.size { lines[at - 1] < lines[at] })
    and (every line, need in needs { taken_by(picks, line) == need.pieces or lines.has(line) })
    and every at, line in lines {
      needs.get(line) is some(need)
        and rest[at].pieces + taken_by(picks, line) == need.pieces
        and Need { ..rest[at], pieces: need.pieces } == need
    }
}

type Picker {
  needs: [Need],
  shelf: ProofOnly<Shelf>,
  left: Shelf,
  // The pieces that each line still needs.
  wanted: List<Count>,
  picks: List<Pick> = [],
}
  claim @wanted.size == @needs.size
  claim every pick in @picks { pick.suits(@needs) }
  claim every part: Text {
    (@left.get(part) else 0) + taken_of(@picks, part) == (@shelf.get(part) else 0)
  }
  claim every line, need in @needs {
    @wanted[line] + taken_by(@picks, line) == need.pieces
      and (not need.one_offer or @wanted[line] == 0 or @wanted[line] == need.pieces)
  }

// The line is covered, or too little of this part is left for it to use.
spec fn Picker.is_done_with(self, line: Int, part: Text) -> Bool {
  0 <= line < @needs.size
    and (@wanted[line] == 0
      or (@left.get(part) else 0) < if @needs[line].one_offer { @needs[line].pieces } else { 1 })
}

spec fn Picker.is_done(self, line: Int) -> Bool {
  @needs.get(line) is some(need)
    and @is_done_with(line, need.part)
    and every part in need.alternatives { @is_done_with(line, part) }
}

// Nothing has been put back since then.
spec fn Picker.follows(self, earlier: Picker) -> Bool {
  @needs == earlier.needs
    and identical(@shelf, earlier.shelf)
    and (every line in 0..@needs.size { @wanted[line] <= earlier.wanted[line] })
    and every part: Text { (@left.get(part) else 0) <= (earlier.left.get(part) else 0) }
}

fn Picker.covers(self, line: Size, part: Str) -> Bool { (@left.get(part) else 0) >= @wanted[line] }

// Gives the line as much of this part as it may use, up to `most`.
fn Picker.pick(edit self, line: Size, part: Str, most: Count = max_count) {
  require line < @needs.size
  proved require @needs[line].approves(part)
  claim @follows(old self) and (most < max_count or @is_done_with(line, part))

  need = @needs[line]
  pieces = min(@left.get(part) else 0, min(@wanted[line], most))
  if pieces == 0 or (need.one_offer and pieces < need.pieces) { return }
  @left[part] -= pieces
  @wanted[line] -= pieces
  @picks.push(Pick { line, own_part: need.part, part, pieces })
}

fn Picker.pick_all(edit self, line: Size) {
  require line < @needs.size
  claim @follows(old self) and @is_done(line)

  need = @needs[line]
  @pick(line, need.part)
  for part in need.alternatives { @pick(line, part) }
}

fn Picker.finish(self) -> Allocation {
  proved require every line in 0..@needs.size { @is_done(line) }
  claim result.needs == @needs and identical(result.shelf, @shelf)
  claim if @picks.is_empty() { result.picks.is_empty() and result.rest == @needs }

  var rest = List<Need>()
  spec var lines: List<Int> = []
  for line, need in @needs {
    invariant is_rest(rest, lines, @needs[..line], @picks)
    invariant if @picks.is_empty() { rest == @needs[..line] }

    pieces = @wanted[line]
    if pieces == 0 { continue }
    rest.push(Need { ..need, pieces })
    spec lines = lines + [line]
  }

  picks = @picks.sorted_by(pick => pick.line)
  prove every part: Text { taken_of(picks, part) == taken_of(@picks, part) }
  prove every line: Int { taken_by(picks, line) == taken_by(@picks, line) }
  Allocation {
    shelf: @shelf,
    needs: proof_only(@needs),
    picks,
    rest,
    rest_lines: proof_only(lines),
  }
}

// Returns the position of every need.
fn smallest_first(needs: [Need]) -> List<Int> {
  claim every line in 0..needs.size { result.has(line) }

  List.filled_by(needs.size, line => line).sorted_by(line => needs[line].pieces)
}

// Makes the reserved picks, and shares out the rest in the usual way, which ignores the offers.
//
// Lines that one part number covers go first, smallest first. So every line that the shelf would
// cover if all were marked `one_offer` is still covered: where a line takes only some of its need
// from a part, too little of that part was left to cover any later line.
pub fn allocate(shelf: Shelf, needs: [Need], reserved: [Pick] = []) -> Allocation {
  require every pick in reserved {
    pick.line < needs.size and needs[pick.line].approves(pick.part)
  }

  claim result.needs == needs and identical(result.shelf, shelf)

  // **With no shelf, the needs are bought just as they are.**
  claim if shelf.is_empty() { result.picks.is_empty() and result.rest == needs }

  wanted: List<Count> = needs.map(need => need.pieces)
  var picker = Picker { needs, shelf: proof_only(shelf), left: shelf, wanted }
  if shelf.is_empty() { return picker.finish() }

  for pick in reserved { picker.pick(pick.line, pick.part, pick.pieces) }
  lines = smallest_first(needs)
  for line in lines {
    if picker.covers(line, needs[line].part) { picker.pick(line, needs[line].part) }
  }

  for line in lines {
    if needs[line].alternatives.any(part => picker.covers(line, part)) { picker.pick_all(line) }
  }

  for line in lines { picker.pick(line, needs[line].part) }
  for done, line in lines {
    invariant every earlier in lines[..done] { picker.is_done(earlier) }

    picker.pick_all(line)
  }

  picker.finish()
}

// Gives each line at least as many pieces as these picks do. No line passes over its own part, or
// an earlier alternative, while pieces of it that the line may use stay on the shelf.
pub fn allocate_at_least(shelf: Shelf, needs: [Need], picks: [Pick]) -> Allocation {
  claim result.needs == needs and identical(result.shelf, shelf)

  // A trade may free pieces that another line would take, or trade for.
  var allocation = allocate(shelf, needs, picks)
  loop {
    traded = allocate(shelf, needs, trades.trade(shelf, needs, allocation.picks))
    if traded.picks == allocation.picks { return traded }
    allocation = traded
  }
}
