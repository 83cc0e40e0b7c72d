// A walk up through a forest, which gives each node a table that's worked out from its children's.
import ./forest { Forest, NodeId }

// A table takes much more memory than its node, so it's dropped once its last parent has one.
pub type Walk<T> {
  forest: read Forest,
  last_parents: SideTable<NodeId, NodeId?>,
  tables: SideTable<NodeId, T?> = SideTable.new(),
}

pub fn Walk.new<T>(forest: Forest) -> Walk<T> {
  var last_parents = SideTable<NodeId, NodeId?>.filled(forest.nodes, none)
  for id: NodeId, node in forest.nodes {
    for child in node.shape.children() { last_parents[child] = id }
  }

  Walk { forest, last_parents }
}

// Returns the node that needs its table next, or none if the walk is over.
pub fn Walk.current(self) -> NodeId? {
  done = @tables.items.size
  if done < @forest.nodes.size { NodeId.at(@forest.nodes, done) } else { none }
}

// Gives the current node its table, and goes on to the next.
pub fn Walk.advance(edit self, take table: T) {
  id = @current() else panic("the walk is over")
  @tables.push(table)
  for child in @forest.nodes[id].shape.children() {
    if @last_parents[child] == id { @tables[child] = none }
  }
}

// This is for the current node's children, and for the root once the walk is over.
pub fn Walk.table_of(self, id: NodeId) -> read T { @tables[id] else panic("the table was dropped") }
