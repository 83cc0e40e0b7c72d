# One more lesson for spanish.course, with a problem of each common kind.

word pez: noun m
  form sg: pez

word un: modifier m
  form sg: un
  form pl: unos

template an_animal: {un} {noun: animals pez}
  agree un with noun

lesson pets
  requires plurals or about_me
  teaches un pez
  exercise an_animal
