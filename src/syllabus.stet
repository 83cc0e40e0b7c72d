// Says which words, forms and changes a lesson can count on.
import ./course { Course, Material }
import ./lexicon { WordId }

// Remembers the answers for one course. Most material is taught along with other material, so the
// routes are only searched once for each set of teachers.
pub type Syllabus {
  pub readonly course: read Course,
  by_material: Map<Material, Frozen<List<Bool>>> = Map(),
  by_teachers: Map<List<Size>, Frozen<List<Bool>>> = Map(),
}
  // No remembered answer is wrong.
  claim every material, answers in @by_material { are_answers_for(@course, material, answers) }
  claim every teachers, answers in @by_teachers {
    @course.routes.are_answers_for(teachers, answers)
  }

spec fn are_answers_for(course: Course, material: Material, answers: [Bool]) -> Bool {
  every lesson, answer in answers { answer == course.is_taught(lesson, material) }
}

pub fn Syllabus.new(course: Course) -> Syllabus {
  claim identical(result.course, course)

  Syllabus { course }
}

// Returns what the lesson lacks to use this form. If the whole word is untaught, that says it all.
pub fn Syllabus.untaught(edit self, lesson: Size, word: WordId, form: Size) -> Material? {
  claim identical(@course, old @course)
  claim (result is none) == @course.is_taught(lesson, :form(word, form))
  claim if result is some(material) {
    material == if @course.is_taught(lesson, :word(word)) { :form(word, form) } else { :word(word) }
  }

  if @is_taught(lesson, :form(word, form)) { return none }
  if @is_taught(lesson, :word(word)) { :form(word, form) } else { :word(word) }
}

pub fn Syllabus.is_taught(edit self, lesson: Size, material: Material) -> Bool {
  claim identical(@course, old @course)
  claim result == @course.is_taught(lesson, material)

  if @by_material.get(material) is some(is_taught) { return is_taught[lesson] }

  course = @course
  teachers = course.teachers(material)
  is_taught =
    @by_teachers.get_or_insert_by(teachers, () => Frozen.of(course.routes.where_taught(teachers)))
  @by_material[material] = is_taught
  is_taught[lesson]
}
