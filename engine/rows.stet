// Rows of 64 bytes, which are what the hot loops work on. A row is one vector, or a few.
import masks { Lane64 }

pub type Row = [u8; 64]

// The same bits as a Row, in which byte 0 is the lowest byte of word 0.
pub type WordRow = [u64; 8]

pub inline fn row_by(byte: fn(Lane64) -> u8) -> Row {
  var row = [u8(0); 64]
  for k in 0..64 { row[k] = byte(k) }
  row
}

pub inline fn words_by(word: fn(Size) -> u64) -> WordRow {
  var row = [u64(0); 8]
  for k in 0..8 { row[k] = word(k) }
  row
}

pub inline fn bytes_of(words: WordRow) -> Row {
  row_by(k => u8.wrap(words[k / 8] >> (8 * (k % 8))))
}

pub inline fn words_of(row: Row) -> WordRow { words_by(k => row.load_le64(8 * k)) }

pub inline fn load(bytes: [u8], at: Size) -> Row {
  window = bytes[at..at + 64]
  row_by(k => window[k])
}

pub inline fn store(edit bytes: [u8], at: Size, row: Row) {
  edit window = bytes[at..at + 64]
  for k in 0..64 { window[k] = row[k] }
}

// The items at these places, which are taken modulo 64.
pub inline fn pick(items: Row, places: Row) -> Row { row_by(k => items[places[k] % 64]) }

pub inline fn has_bit(mask: u64, k: Lane64) -> Bool { (mask >> k) & 1 == 1 }

// Gives each byte the sum of `start` and the bytes up to and including it, modulo 256.
pub inline fn running_totals(start: u8, row: Row) -> Row {
  claim every k in 0..64 {
    result[k] == (if k == 0 { start } else { result[k - 1] }) +% row[k]
  }

  totals = add_earlier_half(totals_in_halves(row), 32)
  prove are_totals(totals, row, 64)
  row_by(k => totals[k] +% start)
}

// Gives each byte the sum of the bytes up to and including it in its half of the row, modulo 256.
pub inline fn totals_in_halves(row: Row) -> Row {
  claim are_totals(result, row, 32)

  in_4 = add_earlier_half(add_earlier_half(row, 1), 2)
  add_earlier_half(add_earlier_half(add_earlier_half(in_4, 4), 8), 16)
}

// Turns running totals within groups of this size into ones within groups of twice the size.
inline fn add_earlier_half(totals: Row, size: Size) -> Row {
  proved require size is 1 | 2 | 4 | 8 | 16 | 32
  claim every row: Row {
    if are_totals(totals, row, size) { are_totals(result, row, 2 * size) }
  } by {
    cases size
  }

  row_by(k => totals[k] +% if k & size != 0 { totals[(k & ~(size - 1)) - 1] } else { 0 })
}

// Each total is of the row's bytes up to and including its own, within a group of this size.
spec fn are_totals(totals: Row, row: Row, size: Int) -> Bool {
  size > 0 and every k in 0..64 {
    totals[k] == (if k % size == 0 { 0 } else { totals[k - 1] }) +% row[k]
  }
}
