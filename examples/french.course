# A small French course with no problems. It yields "j'aime l'ami du chat."

feature gender: m f
feature number: sg pl

class noun
  has gender
  inflects number
class article
  inflects gender number
  agrees gender number
class plain

word je: plain
  form: je
word aime: plain
  form: aime
word de: plain
  form: de
word le: article
  form m sg: le
  form f sg: la
  form pl: les
word ami: noun m
  form sg: ami
  form pl: amis
word chat: noun m
  form sg: chat
  form pl: chats
word héros: noun m
  form: héros

list nouns: ami chat héros

sound vowel: a e é i o u h
  except héros

change elision
  spell je before vowel: j'
  spell le sg before vowel: l'

change contraction
  merge de with le m sg: du
  merge de with le pl: des

template the_noun: {le} {noun: nouns}
  agree le with noun
  head noun

template likes: {je} {aime} {what: the_noun} {de} {whose: the_noun}.

lesson articles
  teaches le nouns elision
  exercise the_noun

lesson liking
  requires articles
  teaches je aime de
  teaches contraction
  exercise likes
