import ./helpers { numbered, plain_sorted, random_splats, spans_of }

fn bucket_of(buckets: Buckets, key: u32) -> Int { buckets.of_row([key; lanes])[0] }

test "the buckets cover a span in order, and each key finds its own" (first: u32, more: List<u32>) {
  sample = plain_sorted(numbered([first] + more))
  tight = Span { lowest: sample[0].key, highest: sample[sample.size - 1].key }
  whole = each(every_key, tight)
  buckets = Buckets(sample, whole, 128)

  var next = Int(whole.lowest), seen = Set<Int>()
  for (bucket, span) in spans_of(buckets, whole) {
    expect span.lowest == next and span.lowest <= span.highest
    expect bucket_of(buckets, span.lowest) == bucket and bucket_of(buckets, span.highest) == bucket
    expect bucket < buckets.count() and not seen.has(bucket)
    seen.add(bucket)
    next = Int(span.highest) + 1
  }

  expect next == Int(whole.highest) + 1
}

test "a common key gets a bucket to itself" {
  common = each(0, 123_456_789, u32.max_value())
  sample = plain_sorted(random_splats(900, 32) + numbered(List.filled(100, common)))
  spans = spans_of(Buckets(sample, every_key, max_buckets), every_key)
  expect spans.any(((_, span)) => span == Span { lowest: common, highest: common })
}
