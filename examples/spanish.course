# A small Spanish course with no problems. faulty-lesson.course adds some.

feature gender: m f
feature number: sg pl
feature person: 1st 3rd

class noun
  has gender
  inflects number
  is 3rd

class pronoun
  has person gender number

class modifier
  inflects gender number
  agrees gender number

class verb
  inflects person number
  agrees person number

class particle

word gato: noun m
  form sg: gato
  form pl: gatos
word vaca: noun f
  form sg: vaca
  form pl: vacas

word yo: pronoun 1st m f sg
  form: yo

word el: modifier
  form m sg: el
  form f sg: la
  form m pl: los
  form f pl: las
word pequeño: modifier
  form m sg: pequeño
  form f sg: pequeña
  form m pl: pequeños
  form f pl: pequeñas
word grande: modifier
  form sg: grande
  form pl: grandes

word ser: verb
  form 1st sg: soy
  form 3rd sg: es
  form 3rd pl: son

word muy: particle
  form: muy

list animals: gato vaca
list sizes: pequeño grande

template the_animal: {el} {noun: animals}
  agree el with noun
  head noun

template very: {muy} {adjective: sizes}
  head adjective

template describe: {subject: yo the_animal} {ser} {quality: sizes very}.
  agree ser quality with subject

lesson basics
  teaches animals el: sg
  exercise the_animal: sg

lesson plurals
  requires basics
  teaches animals el: pl
  exercise the_animal

lesson about_me
  requires basics
  teaches yo ser

lesson describing
  requires plurals
  requires about_me
  teaches sizes muy
  exercise describe
