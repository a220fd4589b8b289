{"boxes": [
  {"kind":"start","label":"","column":0,"row":0,"next":1},
  {"kind":"action","label":"brew the tea","column":0,"row":1,"next":2},
  {"kind":"diamond","label":"want milk?","column":0,"row":2,"yes":3,"no":4},
  {"kind":"action","label":"add milk","column":0,"row":3,"next":5},
  {"kind":"action","label":"add lemon","column":1,"row":3,"next":5},
  {"kind":"diamond","label":"too hot?","column":0,"row":4,"yes":6,"no":7},
  {"kind":"action","label":"blow on it","column":0,"row":5,"next":5},
  {"kind":"action","label":"drink it","column":1,"row":4,"next":8},
  {"kind":"end","label":"","column":1,"row":5}
]}
