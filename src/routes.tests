import random

fn routes_of(lessons: [List<List<Size>>]) -> Routes {
  Routes.new(lessons.map(requirements => Prerequisites { requirements }))
}

test "a choice of prerequisites only guarantees what all the choices teach" {
  routes = routes_of([[], [[0]], [[0]], [[1, 2]], [[1], [2]]])
  expect routes.where_taught([1]) == [false, true, false, false, true]
  expect routes.where_taught([1, 2]) == [false, true, true, true, true]
  expect routes.where_taught([0]) == [true, true, true, true, true]
  expect routes.where_taught([]) == [false, false, false, false, false]
}

test "lessons may be taken in either order, and declared in any" {
  routes = routes_of([[[2, 1]], [[2, 0]], []])
  expect routes.can_reach(0) and routes.can_reach(1)
  expect routes.where_taught([0]) == [true, false, false]
}

test "lessons that only require each other can't be reached, and are no way around a teacher" {
  routes = routes_of([[[1]], [[0]], [], [[0, 2]]])
  expect not routes.can_reach(0) and not routes.can_reach(1) and routes.can_reach(3)
  expect routes.where_taught([2])[3]
}

test "a route around a teacher leaves out the lessons that it doesn't need" {
  routes = routes_of([[], [], [[0]], [[0, 4]], [[2, 3]], [[4], [0]]])
  expect routes.route_around([2], 5) == [0, 3, 4, 5]
  expect routes.route_around([], 1) == [1]
}

// The report's routes take their order from this.
test "the lessons are taken just as in whole rounds through the candidates" (seed: u64) {
  var rng = random.new(seed)
  count = 1 + rng.below(12)
  routes = routes_of(List.filled_by(count, _ => List.filled_by(rng.below(3), _ => {
    List.filled_by(1 + rng.below(4), _ => Size(rng.below(count)))
  })))

  var candidates: List<Size> = List.filled_by(count, lesson => lesson), taken = List<Size>()
  rng.shuffle(edit candidates)
  candidates.truncate(max(count - rng.below(3), 0))
  for _ in 0..count {
    for lesson in candidates {
      if routes.lessons[lesson].requirements.all(options => options.any(it => taken.has(it))) {
        taken.push_unique(lesson)
      }
    }
  }

  expect longest_route(routes.lessons, routes.meets, candidates) == taken
}
