test "just the tiles that a pick names are picked" (indexes: List<u8>) {
  pick = indexes.map(t => Int(t))
  picked_tiles = PickedTiles(pick)
  for t in 0..300 { expect picked_tiles.has(t) == pick.has(t) }
}
