// Lemmas that tie the order in which `totals` adds up the rows to the definitions in parts.stet.
part of parts

// What the run starts with: the modules themselves.
spec fn at_start(key: Approved, modules: Int) -> Int {
  if key.0 == the_module and key.1.is_empty() { modules } else { 0 }
}

// What the rows of the first `count` assemblies use.
spec fn PartsList.used_before(self, count: Int, key: Approved, modules: Int) -> Int {
  @assemblies.entry_list()[..count.clamp(0, @assemblies.size)]
    .sum(entry => entry.value.sum(row => @used_by(row, key, modules)))
}

// Adding up the assemblies counts each row once.
proof fn assemblies_add_up(list: PartsList, key: Approved, modules: Int) {
  claim list.used_before(list.assemblies.size, key, modules) == list.used(key, modules)

  sum_by_groups(
    list.rows,
    row => row.assembly,
    list.assemblies,
    row => list.used_by(row, key, modules),
  )
}

// `made` is the same kind of sum as a part's need.
proof fn made_is_a_sum(list: PartsList, count: Int, name: Text, modules: Int) {
  require 0 <= count <= list.rows.size, list.assemblies.has(name), name != the_module
  claim list.made_for(count, name, modules)
    == list.rows[..count].sum(row => list.used_by(row, (name, []), modules))

  if count > 0 { made_is_a_sum(list, count - 1, name, modules) }
}

// An assembly's total is complete by the time that its turn comes.
proof fn is_complete_in_turn(list: PartsList, at: Int, modules: Int) {
  require 0 <= at < list.assemblies.size

  spec name = list.assemblies.key_at(at)
  claim list.made(name, modules)
    == at_start((name, []), modules) + list.used_before(at, (name, []), modules)

  assemblies_add_up(list, (name, []), modules)
  if name != the_module { made_is_a_sum(list, list.rows.size, name, modules) }
  prove every i in at..list.assemblies.size {
    every row in list.assemblies.entry_list()[i].value { row.part != name }
  }

  prove list.used_before(at, (name, []), modules)
    == list.used_before(list.assemblies.size, (name, []), modules)
}

// A row's own use is part of its total, and no other row takes anything away.
proof fn no_row_is_lost(list: PartsList, row: Row, modules: Int) {
  require list.rows.has(row), modules >= 1
  require every other in list.rows { list.made(other.assembly, modules) >= modules }
  claim list.used((row.part, row.alternatives), modules) >= modules * row.quantity
}
