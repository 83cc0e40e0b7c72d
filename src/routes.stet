// The routes that prerequisites permit through a course. A lesson is its position in the course.
import graph

// Each requirement lists alternatives, of which a learner has to have taken at least one.
pub data Prerequisites { requirements: List<List<Size>> }

spec fn is_ready(lesson: Prerequisites, taken: [Size]) -> Bool {
  every options in lesson.requirements {
    any option in options { taken.has(option) }
  }
}

// A route is permitted if each lesson on it comes after the lessons that it requires.
spec fn is_permitted(lessons: [Prerequisites], route: [Size]) -> Bool {
  every at in 0..route.size {
    route[at] < lessons.size and is_ready(lessons[route[at]], route[..at])
  }
}

spec fn leads_to(lessons: [Prerequisites], route: [Size], lesson: Int) -> Bool {
  is_permitted(lessons, route) and route.size > 0 and route[route.size - 1] == lesson
}

// Says that none of the candidates could be added to the route.
spec fn is_finished(lessons: [Prerequisites], candidates: [Size], route: [Size]) -> Bool {
  every lesson in candidates {
    lesson < lessons.size and (route.has(lesson) or not is_ready(lessons[lesson], route))
  }
}

// Takes candidates until no more are open. Taking one never closes another, so this one route
// reaches every lesson that any route through the candidates does, even if prerequisites form a
// cycle.
fn longest_route(lessons: [Prerequisites], candidates: [Size]) -> List<Size> {
  proved require every lesson in candidates { lesson < lessons.size }
  claim is_permitted(lessons, result) and is_finished(lessons, candidates, result)
  claim every lesson in result { candidates.has(lesson) }

  var route = List<Size>(), is_taken = List.filled(lessons.size, false)
  loop {
    // A lesson is only added once it's ready, so the route stays permitted.
    invariant is_permitted(lessons, route)
    invariant every lesson in 0..lessons.size { is_taken[lesson] == route.has(lesson) }

    var has_grown = false
    for at, lesson in candidates {
      invariant every step in 0..lessons.size { is_taken[step] == route.has(step) }
      invariant has_grown or is_finished(lessons, candidates[..at], route)

      if not is_taken[lesson] and lessons[lesson].is_met(is_taken) {
        route.push(lesson)
        is_taken[lesson] = true
        has_grown = true
      }
    }

    if not has_grown { return route }
  }
}

fn Prerequisites.is_met(self, is_taken: [Bool]) -> Bool {
  @requirements.all(options => options.any(option => option < is_taken.size and is_taken[option]))
}

proof fn reaches_all(lessons: [Prerequisites], candidates: [Size], longest: [Size], route: [Size]) {
  require is_finished(lessons, candidates, longest), is_permitted(lessons, route)
  require every lesson in route { candidates.has(lesson) }
  claim every lesson in route { longest.has(lesson) }

  if route.size > 0 {
    reaches_all(lessons, candidates, longest, route[..route.size - 1])
  }
}

pub type Routes {
  lessons: List<Prerequisites>,
  // Every lesson that a learner can get to. Going through them in this order takes few passes.
  open: List<Size>,
}
  claim is_permitted(@lessons, @open)
  claim every route: List<Size> {
    if is_permitted(@lessons, route) {
      every lesson in route { @open.has(lesson) }
    }
  }

// Says that a learner may take these lessons in this order, and so end at `lesson`.
pub spec fn Routes.permits(self, route: [Size], lesson: Int) -> Bool {
  leads_to(@lessons, route, lesson)
}

pub fn Routes.new(lessons: [Prerequisites]) -> Routes {
  claim result.lessons == lessons

  all: List<Size> = List.filled_by(lessons.size, lesson => lesson)
  prove every lesson in 0..lessons.size { all[lesson] == lesson and all.has(lesson) }
  open = longest_route(lessons, all)
  prove every route: List<Size> {
    if is_permitted(lessons, route) {
      every lesson in route { open.has(lesson) }
    }
  } by {
    if is_permitted(lessons, route) { reaches_all(lessons, all, open, route) }
  }

  Routes { lessons, open }
}

pub fn Routes.can_reach(self, lesson: Size) -> Bool {
  claim result == any route: List<Size> { leads_to(@lessons, route, lesson) }

  at = @open.find(lesson) else return false
  prove leads_to(@lessons, @open[..at + 1], lesson)
  true
}

// Returns one route that reaches every lesson that can be reached without meeting a teacher.
fn Routes.avoiding(self, teachers: [Size]) -> List<Size> {
  claim is_permitted(@lessons, result)
  claim every lesson in result { not teachers.has(lesson) }
  claim every route: List<Size> {
    if is_permitted(@lessons, route) and every lesson in route { not teachers.has(lesson) } {
      every lesson in route { result.has(lesson) }
    }
  }

  candidates = @open.filter(lesson => not teachers.has(lesson))
  longest = longest_route(@lessons, candidates)
  prove every route: List<Size> {
    if is_permitted(@lessons, route) and every lesson in route { not teachers.has(lesson) } {
      every lesson in route { longest.has(lesson) }
    }
  } by {
    reaches_all(@lessons, candidates, longest, route)
  }

  longest
}

// Says that each lesson's answer is whether all the routes to it have one of the teachers.
pub spec fn Routes.are_answers_for(self, teachers: [Size], answers: [Bool]) -> Bool {
  every lesson, answer in answers {
    answer == every route: List<Size> {
      if @permits(route, lesson) {
        any step in route { teachers.has(step) }
      }
    }
  }
}

// Says for each lesson whether it can count on something that the `teachers` introduce.
pub fn Routes.where_taught(self, teachers: [Size]) -> List<Bool> {
  claim result.size == @lessons.size

  // It's taught just if every route to the lesson, which includes the lesson itself, has a teacher.
  claim @are_answers_for(teachers, result)

  detour = @avoiding(teachers)
  var is_taught = List.filled(@lessons.size, true)
  for at, lesson in detour {
    invariant every other in 0..is_taught.size { is_taught[other] == not detour[..at].has(other) }

    is_taught[lesson] = false
  }

  prove every at in 0..detour.size { leads_to(@lessons, detour[..at + 1], detour[at]) }
  is_taught
}

// Returns a route to the lesson that meets no teacher, with few lessons that it doesn't need. There
// has to be one, as `where_taught` says.
pub fn Routes.route_around(self, teachers: [Size], lesson: Size) -> List<Size> {
  claim leads_to(@lessons, result, lesson)
  claim every step in result { not teachers.has(step) }

  detour = @avoiding(teachers)
  needed = @needed_for(lesson, detour)
  route = longest_route(@lessons, detour.filter(step => needed.has(step)))
  at = route.find(lesson) else panic("a route avoids the teachers")
  route[..at + 1]
}

// Meets each requirement with its earliest alternative on the route, which can't lead in a circle.
fn Routes.needed_for(self, lesson: Size, route: [Size]) -> Set<Size> {
  var positions = List.filled(@lessons.size, route.size)
  for at, step in route { positions[step] = at }
  graph.reachable([lesson], step => @lessons[step].requirements.map(options => {
    options.min_by(option => positions[option]) else panic("a requirement names a lesson")
  }))
}

// Returns the lesson and all that its prerequisites mention, directly or not.
pub fn Routes.ancestors(self, lesson: Size) -> Set<Size> {
  graph.reachable([lesson], step => @lessons[step].requirements.flat_map(options => options))
}
