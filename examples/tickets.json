{"boxes": [
  {"kind":"start","label":"","column":0,"row":0,"next":1},
  {"kind":"diamond","label":"child?","column":0,"row":1,"yes":4,"no":2},
  {"kind":"diamond","label":"senior?","column":1,"row":1,"yes":4,"no":3},
  {"kind":"diamond","label":"student?","column":2,"row":1,"yes":5,"no":6},
  {"kind":"action","label":"half price","column":0,"row":2},
  {"kind":"action","label":"a third off","column":2,"row":2},
  {"kind":"action","label":"full price","column":3,"row":2}
]}
