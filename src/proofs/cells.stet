part of cells

// The number whose digits are the word's bytes, lowest byte first.
spec fn value_of_word(digits: u64) -> Int {
  10_000 * (
    1000 * byte_of(digits, 0) + 100 * byte_of(digits, 1) + 10 * byte_of(digits, 2)
      + byte_of(digits, 3)
  )
    + (
      1000 * byte_of(digits, 4) + 100 * byte_of(digits, 5) + 10 * byte_of(digits, 6)
        + byte_of(digits, 7)
    )
}

spec fn quarter(word: u64, k: Int) -> u64 {
  require 0 <= k < 4

  (word >> (16 * k)) & 0xffff
}

proof fn halves_split(high: u64, low: u64, fours: u64, hundreds: u64, twos: u64) {
  require high < 10_000, low < 10_000, fours == high | (low <<% 32)
  require hundreds == ((fours *% 10_486) >> 20) & 0x0000_007f_0000_007f
  require twos == hundreds | ((fours -% 100 *% hundreds) <<% 16)
  claim every k in 0..4 { quarter(twos, k) < 100 } by bits
  claim high == 100 * quarter(twos, 0) + quarter(twos, 1) by bits
  claim low == 100 * quarter(twos, 2) + quarter(twos, 3) by bits
}

proof fn quarters_split(twos: u64, tens: u64) {
  require every k in 0..4 { quarter(twos, k) < 100 }
  require tens == ((twos *% 103) >> 10) & 0x000f_000f_000f_000f

  spec digits = tens | ((twos -% 10 *% tens) <<% 8)
  claim every k in 0..8 { byte_of(digits, k) <= 9 } by bits
  claim every k in 0..4 {
    quarter(twos, k) == 10 * byte_of(digits, 2 * k) + byte_of(digits, 2 * k + 1)
  } by bits
}

proof fn shifted_digits(digits: u64, skipped: Int) {
  require 0 <= skipped <= 7, every k in 0..8 { byte_of(digits, k) <= 9 }

  spec word = ((digits | zeros) >> (8 * skipped)) | spaces
  claim every k in 0..8 {
    byte_of(word, k) == if k < 8 - skipped { '0' + byte_of(digits, skipped + k) } else { ' ' }
  }
}

// Without their leading zeros, a number's digits are how it's written.
proof fn digits_spell(digits: u64, skipped: Int) {
  require 0 <= skipped <= 7, skipped == 7 or byte_of(digits, skipped) != 0
  require every k in 0..8 {
    byte_of(digits, k) <= 9 and (k >= skipped or byte_of(digits, k) == 0)
  }

  spec written = signed_decimal(value_of_word(digits))
  claim written.size == 8 - skipped
  claim every k in 0..written.size { written[k] == '0' + byte_of(digits, skipped + k) }

  cell = range_list(skipped, 8).map(k => '0' +% byte_of(digits, k % 8))
  prove cell.size == 8 - skipped
    and every k in 0..cell.size { cell[k] == '0' + byte_of(digits, skipped + k) }
  prove every n in 1..cell.size + 1 {
    value_of_digits(cell[..n], 10)
      == 10 * value_of_digits(cell[..n - 1], 10) + byte_of(digits, skipped + n - 1)
  }

  prove value_of_digits(cell[..cell.size], 10) == value_of_word(digits)
  one_decimal(cell)
}

pub proof fn larger_is_no_shorter(small: Int, large: Int) {
  require 0 <= small <= large
  decreases small
  claim 1 <= signed_decimal(small).size <= signed_decimal(large).size

  if small >= 10 { larger_is_no_shorter(small / 10, large / 10) }
}
