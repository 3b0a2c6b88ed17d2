// Lemmas on reading packed forks, and on descending their codes.
part of packing

proof fn unpacked_forks(packing: Packing, packed: [u8], count: Int) {
  claim every at in 0..count {
    packing.unpack(packed, count)[at] == packing.fork_at(packed, at)
  }
}

// Some of the forks can be read by themselves, from wherever their bytes are.
pub proof fn unpacks_part(
  packing: Packing,
  whole: [u8],
  total: Int,
  part: [u8],
  from: Int,
  count: Int,
) {
  require 0 <= from, 0 <= count, from + count <= total
  require packing.size_of(total) <= whole.size, packing.size_of(count) <= part.size
  require part[..packing.size_of(count)]
    == whole[packing.size_of(from)..packing.size_of(from + count)]
  claim packing.unpack(part, count) == packing.unpack(whole, total)[from..from + count]
}

// A code's bit is set if it's within the query, unless it's a bit of a byte that doesn't have it.
proof fn finds_code(partial: [u8], base: Size, code: u8, loaded: u8, within: u8) {
  spec byte = base + Int(code) / 8
  spec bit = 7 - Int(code) % 8

  require has_bit(within, bit) == (bit_of(code, base) <= bits.end(partial))
  require code >= first_end_code or byte >= partial.size or loaded == partial[byte]

  claim bits.has(partial, bit_of(code, base))
    == has_bit(if code < first_end_code { loaded & within } else { within }, bit)
}

spec fn scan_of_codes(packed: [u8], window: Window) -> Scan {
  opaque

  require padding <= packed.size
  claim result.no_turn == no_left_turn
  claim every k in 0..64 {
    result.rank(k) == rank_of(packed[k])
      and result.turn(k) == if window.is_set(packed[k]) { no_left_turn } else { rank_of(packed[k]) }
  }

  Scan {
    ranks: packed[..padding].map(code => Int(rank_of(code))),
    turns_right: packed[..padding].map(code => window.is_set(code)),
    no_turn: no_left_turn,
  }
}

proof fn codes_find_the_leaf(
  packing: Packing,
  packed: [u8],
  count: Lane,
  partial: [u8],
  window: Window,
  leaf: Int,
) {
  require packing.width == 1, packing.can_descend(packed, count)
  require window.shows(partial, packing.base), scan_of_codes(packed, window).ends_at(leaf, count)
  claim descent.leads_to(packing.unpack(packed, count), leaf, partial)

  forks = packing.unpack(packed, count)
  pass = scan_of_codes(packed, window)
  prove every at in 0..count {
    forks[at] == bit_of(packed[at], packing.base)
      and (pass.turn(at) == no_left_turn) == bits.has(partial, forks[at])
  }

  prove every a in 0..count {
    every b in 0..count {
      if forks[a] < forks[b] {
        pass.rank(a) < pass.rank(b) or (pass.rank(a) == pass.rank(b) and bits.is_end_test(forks[a]))
      }
    }
  } by {
    ranks_are_in_order(packed[a], packed[b], packing.base)
  }

  scan.finds_the_leaf(pass, forks, partial, leaf)
}

proof fn ranks_are_in_order(a: u8, b: u8, base: Int) {
  require bit_of(a, base) < bit_of(b, base), 0 <= base
  claim rank_of(a) < rank_of(b) or (rank_of(a) == rank_of(b) and bits.is_end_test(bit_of(a, base)))
}

// Each lane sums up the forks from the start of its group of `size` lanes, up to its own.
spec fn sums_up(pass: Scan, earliest: [u8; 64], turned_left_at: [u8; 64], size: Int) -> Bool {
  size > 0 and every k in 0..64 {
    earliest[k] == pass.earliest(k - k % size, k + 1)
      and turned_left_at[k] == pass.left_turn(k - k % size, k + 1)
  }
}

proof fn groups_join(lane: Lane, size: Lane) {
  spec before = lane_before(lane, size)

  require size is 1 | 2 | 4 | 8 | 16 | 32

  claim before - before % size == lane - lane % (2 * size)
  claim before == lane or before + 1 == lane - lane % size
  claim lane % size <= lane % (2 * size)
}
