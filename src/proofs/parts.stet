// Lemmas that tie the order in which `totals` adds up the lines to the definitions in parts.stet.
part of parts

// What the run starts with: the modules themselves.
spec fn at_start(key: Approved, modules: Int) -> Int {
  if key.0 == the_module and key.1.is_empty() { modules } else { 0 }
}

// What the lines of the first `count` assemblies use.
spec fn PartsList.used_before(self, count: Int, key: Approved, modules: Int) -> Int {
  @assemblies.entry_list()[..count.clamp(0, @assemblies.size)]
    .sum(entry => entry.value.sum(line => @share(line, key, modules)))
}

// Adding up the assemblies counts each line once.
proof fn assemblies_add_up(list: PartsList, key: Approved, modules: Int) {
  claim list.used_before(list.assemblies.size, key, modules) == list.used(key, modules)

  sum_by_groups(
    list.lines,
    line => line.assembly,
    list.assemblies,
    line => list.share(line, key, modules),
  )
}

// `made` is the same kind of sum as a part's need.
proof fn made_is_a_sum(list: PartsList, count: Int, name: Text, modules: Int) {
  require 0 <= count <= list.lines.size, list.assemblies.has(name), name != the_module
  claim list.made_for(count, name, modules)
    == list.lines[..count].sum(line => list.share(line, (name, []), modules))

  if count > 0 { made_is_a_sum(list, count - 1, name, modules) }
}

// An assembly's total is complete by the time that its turn comes.
proof fn is_complete_in_turn(list: PartsList, at: Int, modules: Int) {
  require 0 <= at < list.assemblies.size

  spec name = list.assemblies.key_at(at)
  claim list.made(name, modules)
    == at_start((name, []), modules) + list.used_before(at, (name, []), modules)

  assemblies_add_up(list, (name, []), modules)
  if name != the_module { made_is_a_sum(list, list.lines.size, name, modules) }
  prove every i in at..list.assemblies.size {
    every line in list.assemblies.entry_list()[i].value { line.part != name }
  }

  prove list.used_before(at, (name, []), modules)
    == list.used_before(list.assemblies.size, (name, []), modules)
}

// A line's own use is part of its total, and no other line takes anything away.
proof fn no_line_is_lost(list: PartsList, line: Line, modules: Int) {
  require list.lines.has(line), modules >= 1
  require every other in list.lines { list.made(other.assembly, modules) >= modules }
  claim list.used((line.part, line.alternatives), modules) >= modules * line.quantity
}
