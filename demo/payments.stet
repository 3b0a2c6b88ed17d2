// Makes up five years of a payment company's receipts for load.stet, in the archive's order.
import random
import receipts { Record }

const merchant_count = 3000
const years = [2022, 2023, 2024, 2025, 2026]
const day_count = 1826
const longest = 70
const hex_digits = "0123456789abcdef"
const code_characters = "0123456789ABCDEFGHIJKLMNOPQRSTUVWXYZ"

// A refund has a receipt of its own, so there are a few more receipts than payments.
const payments_per_refund = 50
const receipts_per_payment = 1.0 + 1.0 / payments_per_refund

// How much of a reference gives its month, and how much its day.
pub const month_size = u8("NGPAY-RCPT-2024-03".size)
pub const day_size = u8("NGPAY-RCPT-2024-03-12".size)

// The digits that every id has. Some have up to 20 more.
pub const id_digits = 12

// A record that costs almost nothing to read, since it's held inline.
pub data Stub { bytes: [u8; longest] = [0; longest], size: u8 = 0, position: Size = 0 }

pub Stub is Record {
  fn reference(self) -> [u8] { @bytes[..@size] }
}

pub inline fn Stub.add(edit self, more: [u8]) {
  @bytes[@size..@size + more.size].copy_from(more)
  @size += u8(more.size)
}

pub inline fn Stub.add_hex(edit self, number: Int, digits: Size) {
  for i in 0..digits {
    @bytes[@size + i] = hex_digits[(number >> (4 * (digits - 1 - i))) & 15]
  }

  @size += u8(digits)
}

// `id` is the number that the reference's `id_digits` spell, from `id_start` on.
pub data Receipt { stub: Stub, id: Int, id_start: Size }

// The receipts of a month, of a day, or of one merchant on one day.
pub type Group = month | day | merchant

pub type Event = receipt(Receipt) | end_of(Group)

// Makes up about `size` receipts, and tells `handle` of each one and of each group's end. It lends
// `handle` its random numbers, so what that draws is part of the load too.
pub fn make_up<E>(size: Size, edit rng: random.Rng, handle: fn(Event, edit random.Rng) fails E)
    fails E {
  merchants = any_merchants(edit rng)
  daily_payments = F64(size) / day_count / receipts_per_payment
  for year in years {
    for month in 1..=12 {
      for day in 1..=days_in(year, month) {
        date = "NGPAY-RCPT-{year}-{month.zero_pad(2)}-{day.zero_pad(2)}-"
        for merchant in merchants {
          count = (daily_payments * merchant.share + rng.float()).floor().to_int_clamped(0, size)
          if count > 0 {
            make_up_payments("{date}{merchant.code}-", count, edit rng, handle)
          }
        }

        handle(:end_of(:day), edit rng)
      }

      handle(:end_of(:month), edit rng)
    }
  }
}

// Makes up one merchant's receipts for one day.
fn make_up_payments<E>(
  prefix: Str,
  count: Size,
  edit rng: random.Rng,
  handle: fn(Event, edit random.Rng) fails E,
) fails E {
  var ids = List.filled_by(count, _ => rng.below(1 << (4 * id_digits)))
  ids.sort()
  ids.dedup()

  for id in ids {
    var receipt = Receipt { stub: Stub {}, id, id_start: prefix.size }
    receipt.stub.add(prefix)
    receipt.stub.add_hex(id, id_digits)
    for _ in 0..2 { receipt.stub.add_hex(rng.below(1 << 40), rng.below(11)) }
    handle(:receipt(receipt), edit rng)
    if rng.below(payments_per_refund) == 0 {
      receipt.stub.add("-REFUND")
      handle(:receipt(receipt), edit rng)
    }
  }

  handle(:end_of(:merchant), edit rng)
}

// `share` is the merchant's fraction of all the payments.
data Merchant { code: Text, share: F64 }

// The nth most popular merchant gets 1/n as many payments as the first.
fn any_merchants(edit rng: random.Rng) -> List<Merchant> {
  var codes = Set<Text>(), total = 0.0
  while codes.size < merchant_count {
    var code = ""
    for _ in 0..5 + rng.below(4) { code.add("{Char(code_characters[rng.below(36)])}") }
    codes.add(code)
  }

  for n in 1..=merchant_count { total += 1.0 / F64(n) }
  var merchants = List<Merchant>()
  for code in codes {
    merchants.push(Merchant { code, share: 1.0 / F64(merchants.size + 1) / total })
  }

  merchants.sorted_by(merchant => merchant.code[..])
}

fn days_in(year: Int, month: Int) -> Int {
  [31, 28 + Int(year % 4 == 0), 31, 30, 31, 30, 31, 31, 30, 31, 30, 31][month - 1]
}
