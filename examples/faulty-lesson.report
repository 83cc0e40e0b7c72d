examples/faulty-lesson.course:3: missing form: `pez` has no form for pl
  incomplete sentence from `an_animal`: unos [pez: pl]
examples/faulty-lesson.course:10: no fitting word: slot `un` of `an_animal` has nothing that is f sg
  incomplete sentence from `an_animal`: [un?] vaca
examples/faulty-lesson.course:10: no fitting word: slot `un` of `an_animal` has nothing that is f pl
  incomplete sentence from `an_animal`: [un?] vacas
examples/faulty-lesson.course:16: untaught form: lesson `pets` uses `gato` as pl
  sentence from `an_animal`: unos gatos
  taught in `plurals`, but not on the route basics > about_me > pets
examples/faulty-lesson.course:16: untaught form: lesson `pets` uses `vaca` as pl
  incomplete sentence from `an_animal`: [un?] vacas
  taught in `plurals`, but not on the route basics > about_me > pets
5 problems.
