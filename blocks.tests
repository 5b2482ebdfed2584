import ./buckets { every_key }
import ./helpers { plain_sorted, shuffled_clusters, spans_of }

test "each chain has its bucket's splats in their original order, whatever the links held" {
  splats = shuffled_clusters([0, 4, 32], each(1, block_size, 701))
  buckets = Buckets(plain_sorted(splats), every_key, 128)
  var input = copy splats, scratch = splats.reversed()
  var open = List.filled(buckets.count() * block_size, splats[0])
  var links = List.filled(splats.size / block_size, Size(1 << 40))
  var chains = List.filled(buckets.count(), Chain {})
  store = each(Buffer.all)
  deal(edit input, edit scratch, store, buckets, edit open, edit links, edit chains)

  stored = if store is :input { input } else { scratch }
  for (bucket, span) in spans_of(buckets, every_key) {
    var found = List<Splat>()
    chains[bucket].each_piece(stored, links, (at, piece, _) => {
      expect at == found.size
      found.extend(piece)
    })

    expect found == splats.filter(splat => span.lowest <= splat.key <= span.highest)
  }
}
