import ./helpers { OneExercise }

test "each node gets a table from its children's, and only the root's is kept to the end" {
  // Both slots share the nodes of `pair`, so those have several parents.
  t = OneExercise([`template t: {a: pair} {b: pair y}`, `template pair: {gato} {casa}`])
  expansion = t.expand()
  var walk = Walk<Int>.new(expansion.forest)
  while walk.current() is some(id) {
    shape = expansion.forest.nodes[id].shape
    counts = shape.children().map(child => walk.table_of(child))
    walk.advance(match shape {
      :leaf(_) => 1
      :either(_) | :phrase(_, _) => counts.sum()
      :step(none, _, _) => counts[0]
      :step(some(_), _, _) => counts[0] * counts[1]
    })
  }

  expect walk.table_of(expansion.root) == 4 * (4 + 1)
  expect walk.tables.items.count(it => it is not none) == 1
}
