// The two orders in which to fill a template's slots. Slots are known here only by their positions.
import graph

// Puts each slot after its origins. An origin's values have to be remembered until its last
// follower is filled, and the search tries every combination of what's remembered. So whenever the
// unfilled slots fall into groups with no link between them, the smaller groups are finished first.
pub fn filling_order(origins: [List<Int>]) -> List<Size> {
  var order = List<Size>(), groups = largest_groups_first(origins, depth_first_order(origins))
  while groups.pop() is some(group) {
    order.push(group[0])
    groups += largest_groups_first(origins, group[1..])
  }

  order
}

// Splits the slots into groups that are linked among themselves, and keeps their order in each.
fn largest_groups_first(origins: [List<Int>], slots: [Size]) -> List<List<Size>> {
  members = Set.of(slots)
  var linked = graph.UnionFind.new()
  for slot in slots {
    for origin in origins[slot] {
      if members.has(origin) { _ = linked.union(slot, origin) }
    }
  }

  slots.group_by(slot => linked.find(slot)).values().sorted_by(group => group.size).reversed()
}

// Puts each slot after its origins, and keeps linked slots together.
fn depth_first_order(origins: [List<Int>]) -> List<Size> {
  var neighbors = copy origins
  for slot, its_origins in origins {
    for origin in its_origins { neighbors[origin].push(slot) }
  }

  depth_first =
    graph.Graph.of_lists(neighbors).postorder(List.filled_by(origins.size, slot => slot))
  starts = depth_first.reversed().map(slot => Int(slot))
  graph.Graph.of_lists(origins).postorder(starts).map(slot => Size(slot))
}

// Finishes each group of linked slots before the next, from left to right. In a group that only
// links slots side by side, the filled ones are in at most two pieces. Any other group keeps its
// usual order, since its text's might have far more to remember.
pub fn text_order(leaders: [List<Int>], usual_order: [Size]) -> List<Size> {
  var linked = graph.UnionFind.new(), far_followers = List<Size>()
  for slot, its_leaders in leaders {
    for leader in its_leaders {
      _ = linked.union(slot, leader)
      if (slot - leader).abs() > 1 { far_followers.push(slot) }
    }
  }

  tangled = Set.of(far_followers.map(slot => linked.find(slot)))
  usual = usual_order.group_by(slot => linked.find(slot))
  leaders_first =
    graph.Graph.of_lists(leaders).postorder(List.filled_by(leaders.size, slot => slot))
  var order = List<Size>()
  for group, slots in leaders_first.map(slot => Size(slot)).group_by(slot => linked.find(slot)) {
    order.extend(if tangled.has(group) { usual[group] } else { slots })
  }

  order
}
