// Says which words and forms a lesson can count on.
import ./course { Course, Material }
import ./lexicon { WordId }

// Remembers the answers for one course. Most material is taught along with other material, so the
// routes are only searched once for each set of teachers.
pub type Syllabus {
  by_material: Map<Material, Frozen<List<Bool>>> = Map(),
  by_teachers: Map<List<Size>, Frozen<List<Bool>>> = Map(),
}

pub fn Syllabus.new() -> Syllabus { Syllabus {} }

// Returns what the lesson lacks to use this form. If the whole word is untaught, that says it all.
pub fn Syllabus.untaught(
  edit self,
  course: Course,
  lesson: Size,
  word: WordId,
  form: Size,
) -> Material? {
  if @is_taught(course, lesson, :form(word, form)) { return none }
  if @is_taught(course, lesson, :word(word)) { :form(word, form) } else { :word(word) }
}

fn Syllabus.is_taught(edit self, course: Course, lesson: Size, material: Material) -> Bool {
  if @by_material.get(material) is some(is_taught) { return is_taught[lesson] }

  teachers = course.teachers(material)
  is_taught =
    @by_teachers.get_or_insert_by(teachers, () => Frozen.of(course.routes.where_taught(teachers)))
  @by_material[material] = is_taught
  is_taught[lesson]
}
