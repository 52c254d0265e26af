import ./helpers { ring, table_of }
import ./model
import ./notation

test "states share a block exactly if no input tells them apart" (seed: u32) {
  (_, plain) = model.random_rewrite(seed)
  blocks = find_blocks(notation.parse(plain.text()))
  for a in 0..blocks.size {
    for b in 0..a { expect (blocks[a] == blocks[b]) == plain.are_alike(a, b) }
  }
}

test "a long ring is split all the way around" {
  states = ring(3000, state => if state % 1000 == 0 { ";end mark" } else { "" })
  blocks = find_blocks(table_of("start s0;{states}"))
  expect Set.of(blocks).size == 1000
  expect blocks[..2000] == blocks[1000..]
}
