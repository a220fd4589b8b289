{"boxes": [
  {"kind":"start","label":"","column":0,"row":0,"next":1},
  {"kind":"diamond","label":"holding a dish?","column":0,"row":1,"yes":4,"no":2},
  {"kind":"diamond","label":"any dirty ones?","column":0,"row":2,"yes":3,"no":5},
  {"kind":"action","label":"pick one up","column":0,"row":3,"next":4},
  {"kind":"action","label":"wash it","column":0,"row":4,"next":2},
  {"kind":"end","label":"","column":-1,"row":2}
]}
