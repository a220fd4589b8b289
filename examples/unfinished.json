{"boxes": [
  {"kind":"start","label":"","column":0,"row":0,"next":1},
  {"kind":"diamond","label":"sweet?","column":0,"row":1,"yes":2},
  {"kind":"action","label":"drink it","column":0,"row":2},
  {"kind":"action","label":"add sugar","column":1,"row":1,"next":2}
]}
