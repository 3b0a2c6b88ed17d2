// Simulates five years of receipts on slow storage. Each is worked out from its position, so an
// archive of any size takes no memory.
import receipts { Record }

const first_year = 2022
const day_count = 5 * 12 * 28  // Every month has 28 days here.
const cities = ["ABJ", "IBA", "KAN", "LAG", "PHC"]
const seek_time = 8ms

pub data Receipt { reference: Text, naira: Int }

pub Receipt is Record {
  fn reference(self) -> [u8] { @reference }
}

pub type Archive {
  // It's random, so that no other archive has it. It never changes, since records are only ever
  // added at the end.
  pub readonly edition: u64,
  pub readonly size: Size,
  // Receipts come in batches, one for each day and city, and their random ids rise within each.
  batch_size: Size,
  pub readonly reads: Int = 0,
}

pub fn Archive.new(size: Size) -> Archive {
  edition = Random.bytes(8).load_le64(0)
  Archive { edition, size, batch_size: size.ceil_div(day_count * cities.size) }
}

pub fn Archive.add_day(edit self) { @size += @batch_size * cities.size }

// Reads one record, slowly.
pub fn Archive.read(edit self, position: Size) -> Receipt {
  _ = Timer.sleep(seek_time)
  @reads += 1
  @receipt_at(position)
}

// Returns a record with no wait, as a pass through the whole archive in order would get it.
pub fn Archive.receipt_at(self, position: Size) -> Receipt {
  require position < @size

  batch = position / @batch_size
  day = batch / cities.size
  date = (first_year + day / (12 * 28)) * 10_000 + (day / 28 % 12 + 1) * 100 + day % 28 + 1
  id_spacing = u64.max_value() / u64(@batch_size)
  noise = scramble(u64(position))
  id = u64(position % @batch_size) * id_spacing + noise % id_spacing
  city = cities[batch % cities.size]
  reference = "NGPAY-{date}-{city}-{id.hex(16)}{scramble(noise).hex(16)}"
  Receipt { reference, naira: Int(noise % 50_000) + 100 }
}

fn scramble(n: u64) -> u64 {
  mixed = (n +% 1) *% 0x9e37_79b9_7f4a_7c15
  (mixed ^ (mixed >> 32)) *% 0xd6e8_feb8_6659_fd93
}
