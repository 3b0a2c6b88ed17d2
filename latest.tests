fn check_advance(stale: [u8], before: [u8], next: [u8]) {
  var latest = Latest.new()
  latest.set(stale)
  latest.set(before)
  is_sorted = before.less(next)
  expect latest.advance(next) == if is_sorted { bits.first_difference(before, next) } else { none }
  expect latest.reference() == if is_sorted { next } else { before }
}

const sizes = [0, 1, 31, 32, 33, 50, 63, 64, 65, 95, 96, 97, 130]

test "references of each size, that differ at any one byte or only in size" {
  stale = List.filled(140, each(u8(0), u8('x')))
  for before_size in sizes {
    before = List.filled(before_size, u8('x'))
    for next_size in sizes {
      var next = List.filled(next_size, u8('x'))
      check_advance(stale, before, next)
      for at in 0..next_size {
        for byte in [u8(0), 'y', 0xff, 'x'] {
          next[at] = byte
          check_advance(stale, before, next)
        }
      }
    }
  }
}

test "a run of references that grow from each other" (steps: List<(u8, List<u8>)>) {
  var latest = Latest.new(), model = List.filled_by(100, n => u8(n))
  latest.set(model)
  for (kept, ending) in steps {
    next = concat([model.first_items(kept % 128), ending])
    expect (latest.advance(next) is not none) == model.less(next)
    if model.less(next) { model = next }
    expect latest.reference() == model
  }
}
