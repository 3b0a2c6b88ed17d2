import crc

// Timings only compare while the load stays the same.
test "the load has the receipts, lookups and answers that earlier timings were taken on" {
  var rng = random.new(1), planned = Workload.new(:every_one)
  payments.make_up(20_000, edit rng, (event, edit lent_rng) => match event {
    :receipt(receipt) => planned.add(receipt, edit lent_rng)
    :end_of(group) => planned.end_group(group)
  })

  expect planned.receipt_count == 20_123
  lookups = planned.finish(edit rng)
  var sum: u64 = 0
  for lookup in lookups {
    answer = "{lookup.kind} {lookup.start} {lookup.count}"
    sum = crc.crc64(sum, concat([lookup.query.reference(), lookup.stored.reference(), answer]))
  }

  expect lookups.size == 2035 and sum == 10_684_397_373_291_662_208
}
