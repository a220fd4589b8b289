import ./sketches { Scribble, scattered, scribbled }

test "a drawing reads back as it was written" (scribbles: List<Scribble>, seed: u64, label: Text) {
  var drawing = scattered(scribbled(scribbles), seed)
  drawing.relabel(scribbles.size, label)
  expect decode(encode(drawing)) == drawing
}

test "a file that isn't a sound chart is refused" {
  start = `{"kind":"start","column":0,"row":0}`
  expect decode(`{"boxes":[]}`) fails Problem.bad_boxes
  expect decode(`{"boxes":[{"kind":"start","column":0,"row":0,"next":7}]}`) fails Problem.bad_boxes
  expect decode(`{"boxes":[` + start + `,{"kind":"end","column":0,"row":0}]}`) fails Problem.overlap
  expect decode(`{"boxes":[{"kind":"start","column":9000000000,"row":0}]}`) fails json.Error { .. }
  expect decode("shopping list") fails json.Error { .. }
}
