import ./helpers { numbered, plain_sorted, random_splats }

fn sorted_run(splats: [Splat], into: Buffer) -> List<Splat> {
  var input = copy splats, scratch = List.filled(splats.size, Splat { key: 0, number: 0 })
  sort_run(edit input, edit scratch, into)
  if into is :input { input } else { scratch }
}

test "any run is sorted into either buffer" (keys: List<u32>, into: Buffer) {
  // Repeating the keys makes ties, and runs that are too long for the insertion sort.
  for splats in [numbered(keys), numbered(keys.repeat(9))] {
    expect sorted_run(splats, into) == plain_sorted(splats)
  }
}

test "keys of every width are sorted, at both ends of the keys' range" {
  bits = each(0..33)
  splats = random_splats(300, bits, lowest: each(0, u32((1 << 32) - (1 << bits))))
  for into in Buffer.all { expect sorted_run(splats, into) == plain_sorted(splats) }
}

test "runs on both sides of the insertion sort's limit are sorted" {
  splats = random_splats(each(0..max_insertion_size + 3), 4)
  for into in Buffer.all { expect sorted_run(splats, into) == plain_sorted(splats) }
}
