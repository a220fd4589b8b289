{"boxes": [
  {"kind":"start","label":"","column":0,"row":0,"next":1},
  {"kind":"action","label":"pick a number","column":0,"row":1,"next":2},
  {"kind":"action","label":"ask for a guess","column":0,"row":2,"next":3},
  {"kind":"diamond","label":"is it right?","column":0,"row":3,"yes":7,"no":4},
  {"kind":"diamond","label":"too high?","column":1,"row":3,"yes":5,"no":6},
  {"kind":"action","label":"say lower","column":1,"row":4,"next":2},
  {"kind":"action","label":"say higher","column":2,"row":4,"next":2},
  {"kind":"action","label":"cheer","column":0,"row":4,"next":8},
  {"kind":"diamond","label":"play again?","column":0,"row":5,"yes":1,"no":9},
  {"kind":"end","label":"","column":1,"row":5}
]}
