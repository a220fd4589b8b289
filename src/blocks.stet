// Says which loops and branches each written line is in. A block is known by the line that opens
// it.
import ./steps { Line }

// Returns the blocks around each line, the outermost first. The lines that open and close a loop
// are in it, since they're done each time round. The line that opens a branch isn't in that branch.
pub fn blocks_around(lines: [Line]) -> List<List<Size>> {
  var found = List<List<Size>>(), latest = List<Size>()
  for at, line in lines {
    var blocks = copy latest[..line.depth]
    if line.step.opens_loop() { blocks.push(at) }
    if line.step is :until(_) { blocks.push(latest[line.depth]) }
    found.push(blocks)
    latest.truncate(line.depth)
    latest.push(at)
  }

  found
}
