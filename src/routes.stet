// The routes that prerequisites permit through a course. A lesson is its position in the course.
import graph

// Each requirement lists alternatives, of which a learner has to have taken at least one.
pub data Prerequisites { requirements: List<List<Size>> }

spec fn is_ready(lesson: Prerequisites, taken: [Size]) -> Bool {
  every options in lesson.requirements {
    any option in options { taken.has(option) }
  }
}

// A route is permitted if each lesson on it comes after the lessons that it requires.
spec fn is_permitted(lessons: [Prerequisites], route: [Size]) -> Bool {
  every at in 0..route.size {
    route[at] < lessons.size and is_ready(lessons[route[at]], route[..at])
  }
}

spec fn leads_to(lessons: [Prerequisites], route: [Size], lesson: Int) -> Bool {
  is_permitted(lessons, route) and route.size > 0 and route[route.size - 1] == lesson
}

// Says that none of the candidates could be added to the route.
spec fn is_finished(lessons: [Prerequisites], candidates: [Size], route: [Size]) -> Bool {
  every lesson in candidates {
    lesson < lessons.size and (route.has(lesson) or not is_ready(lessons[lesson], route))
  }
}

// A requirement of a lesson, by its position.
data Requirement { lesson: Size, at: Size }

// Says that each lesson has an entry with all the requirements that it would meet.
spec fn are_all_listed(lessons: [Prerequisites], meets: [List<Requirement>]) -> Bool {
  meets.size == lessons.size and every lesson, its in lessons {
    every at, options in its.requirements { is_listed(meets, options, Requirement { lesson, at }) }
  }
}

spec fn is_listed(meets: [List<Requirement>], options: [Size], requirement: Requirement) -> Bool {
  every option in options { option >= meets.size or meets[option].has(requirement) }
}

// Returns the requirements that each lesson would meet.
fn requirements_met_by(lessons: [Prerequisites]) -> List<List<Requirement>> {
  claim are_all_listed(lessons, result)

  var meets = List.filled(lessons.size, List<Requirement>())
  for lesson, its in lessons {
    for at, options in its.requirements {
      for option in options { meets[option].push(Requirement { lesson, at }) }
    }
  }

  meets
}

// Goes round the candidates and takes each that's open, until no more are. Taking one never closes
// another, so this one route reaches every lesson that any route through the candidates does, even
// if prerequisites form a cycle.
fn longest_route(
  lessons: [Prerequisites],
  meets: [List<Requirement>],
  candidates: [Size],
) -> List<Size> {
  proved require are_all_listed(lessons, meets)
  proved require every lesson in candidates { lesson < lessons.size }
  claim is_permitted(lessons, result) and is_finished(lessons, candidates, result)
  claim every lesson in result { candidates.has(lesson) }

  var walk = Walk {
    is_taken: List.filled(lessons.size, false),
    met: List.filled(lessons.size, 0),
    waiting: List.filled(lessons.size, none),
  }

  for position, lesson in candidates {
    invariant every done in candidates[..position] { walk.holds(lessons, done) }

    walk.take_turn(lessons, meets, candidates, Turn { round: 0, position, lesson })
  }

  while walk.due.pop((a, b) => a < b) is some(turn) {
    invariant every lesson in candidates { walk.holds(lessons, lesson) }

    walk.take_turn(lessons, meets, candidates, turn)
  }

  walk.route
}

// When a candidate comes up.
data Turn { round: Int, position: Size, lesson: Size }

Turn is Ordered

// Lessons that are out of order may take a round each. So a candidate that isn't open waits for the
// requirement that it lacks, and has no turn until that's met.
type Walk {
  route: List<Size> = [],
  is_taken: List<Bool>,
  met: List<Size>,       // how many of each lesson's first requirements are known to be met
  waiting: List<Size?>,  // the position of each candidate that lacks its next requirement
  due: Heap<Turn> = Heap(),
}

spec fn is_met(options: [Size], taken: [Size]) -> Bool {
  any option in options { taken.has(option) }
}

// Says that the route is permitted, and that the rest of the walk is true to it.
spec fn Walk.is_sound(self, lessons: [Prerequisites], candidates: [Size]) -> Bool {
  @is_taken.size == lessons.size
    and @met.size == lessons.size
    and @waiting.size == lessons.size
    and is_permitted(lessons, @route)
    and (every lesson in @route { candidates.has(lesson) })
    and (every turn in @due.items() { candidates.has(turn.lesson) })
    and every lesson, its in lessons {
      @is_taken[lesson] == @route.has(lesson)
        and @met[lesson] <= its.requirements.size
        and (every at in 0..@met[lesson] { is_met(its.requirements[at], @route) })
        and (@waiting[lesson] is none or candidates.has(lesson))
    }
}

// Says that the candidate is taken, or has a turn to come, or lacks what it's waiting for.
spec fn Walk.holds(self, lessons: [Prerequisites], lesson: Size) -> Bool {
  @route.has(lesson)
    or @is_due(lesson)
    or (@waits_for(lesson) is some(at)
      and lessons.get(lesson)?.requirements.get(at) is some(options)
      and not is_met(options, @route))
}

spec fn Walk.is_due(self, lesson: Size) -> Bool {
  any turn in @due.items() { turn.lesson == lesson }
}

// Returns the position of the requirement.
spec fn Walk.waits_for(self, lesson: Size) -> Size? {
  if @waiting.get(lesson) is some(some(_)) { @met.get(lesson) } else { none }
}

// Takes the candidate if it's open, and else has it wait.
fn Walk.take_turn(
  edit self,
  lessons: [Prerequisites],
  meets: [List<Requirement>],
  candidates: [Size],
  turn: Turn,
) {
  proved require are_all_listed(lessons, meets) and @is_sound(lessons, candidates)
  proved require candidates.has(turn.lesson)
  claim @is_sound(lessons, candidates) and @holds(lessons, turn.lesson)
  claim every lesson: Size {
    if (old self).holds(lessons, lesson) { @holds(lessons, lesson) }
  }

  lesson = turn.lesson
  if @is_taken[lesson] { return }

  requirements = lessons[lesson].requirements
  while @met[lesson] < requirements.size {
    if not requirements[@met[lesson]].any(option => @is_taken[option]) {
      @waiting[lesson] = turn.position
      return
    }

    @met[lesson] += 1
  }

  @route.push(lesson)
  @is_taken[lesson] = true
  @wake(meets[lesson], turn)
}

// Gives its next turn to each candidate that's waiting for one of these requirements.
fn Walk.wake(edit self, requirements: [Requirement], now: Turn) {
  claim @route == old @route and @is_taken == old @is_taken and @met == old @met
  claim @waiting.size == (old @waiting).size
  claim every lesson in 0..@waiting.size {
    @waiting[lesson] == (old @waiting)[lesson] or (@waiting[lesson] is none and @is_due(lesson))
  }

  claim every it in requirements { @waits_for(it.lesson) != it.at }
  claim every turn in (old @due).items() { @is_due(turn.lesson) }
  claim every turn in @due.items() {
    (old self).is_due(turn.lesson) or (old @waiting).get(turn.lesson) is some(some(_))
  }

  for requirement in requirements {
    if @met[requirement.lesson] != requirement.at { continue }
    position = @waiting[requirement.lesson].take() else continue
    round = if position > now.position { now.round } else { now.round + 1 }
    @due.push(Turn { round, position, lesson: requirement.lesson }, (a, b) => a < b)
  }
}

proof fn reaches_all(lessons: [Prerequisites], candidates: [Size], longest: [Size], route: [Size]) {
  require is_finished(lessons, candidates, longest), is_permitted(lessons, route)
  require every lesson in route { candidates.has(lesson) }
  claim every lesson in route { longest.has(lesson) }

  if route.size > 0 {
    reaches_all(lessons, candidates, longest, route[..route.size - 1])
  }
}

pub type Routes {
  lessons: List<Prerequisites>,
  meets: List<List<Requirement>>,
  open: List<Size>,  // every lesson that a learner can get to
}
  claim are_all_listed(@lessons, @meets)
  claim is_permitted(@lessons, @open)
  claim every route: List<Size> {
    if is_permitted(@lessons, route) {
      every lesson in route { @open.has(lesson) }
    }
  }

// Says that a learner may take these lessons in this order, and so end at `lesson`.
pub spec fn Routes.permits(self, route: [Size], lesson: Int) -> Bool {
  leads_to(@lessons, route, lesson)
}

pub fn Routes.new(lessons: [Prerequisites]) -> Routes {
  claim result.lessons == lessons

  all: List<Size> = List.filled_by(lessons.size, lesson => lesson)
  prove every lesson in 0..lessons.size { all[lesson] == lesson and all.has(lesson) }
  meets = requirements_met_by(lessons)
  open = longest_route(lessons, meets, all)
  prove every route: List<Size> {
    if is_permitted(lessons, route) {
      every lesson in route { open.has(lesson) }
    }
  } by {
    if is_permitted(lessons, route) { reaches_all(lessons, all, open, route) }
  }

  Routes { lessons, meets, open }
}

pub fn Routes.can_reach(self, lesson: Size) -> Bool {
  claim result == any route: List<Size> { leads_to(@lessons, route, lesson) }

  at = @open.find(lesson) else return false
  prove leads_to(@lessons, @open[..at + 1], lesson)
  true
}

// Returns one route that reaches every lesson that can be reached without meeting a teacher.
fn Routes.avoiding(self, teachers: [Size]) -> List<Size> {
  claim is_permitted(@lessons, result)
  claim every lesson in result { not teachers.has(lesson) }
  claim every route: List<Size> {
    if is_permitted(@lessons, route) and every lesson in route { not teachers.has(lesson) } {
      every lesson in route { result.has(lesson) }
    }
  }

  candidates = @open.filter(lesson => not teachers.has(lesson))
  longest = longest_route(@lessons, @meets, candidates)
  prove every route: List<Size> {
    if is_permitted(@lessons, route) and every lesson in route { not teachers.has(lesson) } {
      every lesson in route { longest.has(lesson) }
    }
  } by {
    reaches_all(@lessons, candidates, longest, route)
  }

  longest
}

// Says that each lesson's answer is whether all the routes to it have one of the teachers.
pub spec fn Routes.are_answers_for(self, teachers: [Size], answers: [Bool]) -> Bool {
  every lesson, answer in answers {
    answer == every route: List<Size> {
      if @permits(route, lesson) {
        any step in route { teachers.has(step) }
      }
    }
  }
}

// Says for each lesson whether it can count on something that the `teachers` introduce.
pub fn Routes.where_taught(self, teachers: [Size]) -> List<Bool> {
  claim result.size == @lessons.size

  // It's taught just if every route to the lesson, which includes the lesson itself, has a teacher.
  claim @are_answers_for(teachers, result)

  detour = @avoiding(teachers)
  var is_taught = List.filled(@lessons.size, true)
  for at, lesson in detour {
    invariant every other in 0..is_taught.size { is_taught[other] == not detour[..at].has(other) }

    is_taught[lesson] = false
  }

  prove every at in 0..detour.size { leads_to(@lessons, detour[..at + 1], detour[at]) }
  is_taught
}

// Returns a route to the lesson that meets no teacher, with few lessons that it doesn't need. There
// has to be one, as `where_taught` says.
pub fn Routes.route_around(self, teachers: [Size], lesson: Size) -> List<Size> {
  claim leads_to(@lessons, result, lesson)
  claim every step in result { not teachers.has(step) }

  detour = @avoiding(teachers)
  needed = @needed_for(lesson, detour)
  route = longest_route(@lessons, @meets, detour.filter(step => needed.has(step)))
  at = route.find(lesson) else panic("a route avoids the teachers")
  route[..at + 1]
}

// Meets each requirement with its earliest alternative on the route, which can't lead in a circle.
fn Routes.needed_for(self, lesson: Size, route: [Size]) -> Set<Size> {
  var positions = List.filled(@lessons.size, route.size)
  for at, step in route { positions[step] = at }
  graph.reachable([lesson], step => @lessons[step].requirements.map(options => {
    options.min_by(option => positions[option]) else panic("a requirement names a lesson")
  }))
}

// Returns the lesson and all that its prerequisites mention, directly or not.
pub fn Routes.ancestors(self, lesson: Size) -> Set<Size> {
  graph.reachable([lesson], step => @lessons[step].requirements.flat_map(options => options))
}
