// Rows of 64 bytes, which are what the hot loops work on. A row is one vector, or a few.
import masks { Lane64 }

pub type Row = [u8; 64]

// The same bits as a Row, in which byte 0 is the lowest byte of word 0.
pub type WordRow = [u64; 8]

pub inline fn row_by(byte: fn(Lane64) -> u8) -> Row {
  var row = [u8(0); 64]
  for k in 0..64 { row[k] = byte(k) }
  row
}

pub inline fn words_by(word: fn(Size) -> u64) -> WordRow {
  var row = [u64(0); 8]
  for k in 0..8 { row[k] = word(k) }
  row
}

pub inline fn bytes_of(words: WordRow) -> Row {
  row_by(k => u8.wrap(words[k / 8] >> (8 * (k % 8))))
}

pub inline fn words_of(row: Row) -> WordRow { words_by(k => row.load_le64(8 * k)) }

pub inline fn load(bytes: [u8], at: Size) -> Row {
  window = bytes[at..at + 64]
  row_by(k => window[k])
}

pub inline fn store(edit bytes: [u8], at: Size, row: Row) {
  edit window = bytes[at..at + 64]
  for k in 0..64 { window[k] = row[k] }
}

pub inline fn has_bit(mask: u64, k: Lane64) -> Bool { (mask >> k) & 1 == 1 }

// Gives each byte the sum of `start` and the bytes up to and including it, modulo 256.
pub inline fn running_totals(start: u8, row: Row) -> Row {
  in_2 = add_earlier_half(row, 1)
  in_16 = add_earlier_half(add_earlier_half(add_earlier_half(in_2, 2), 4), 8)
  in_64 = add_earlier_half(add_earlier_half(in_16, 16), 32)
  row_by(k => in_64[k] +% start)
}

// Turns running totals within groups of this size into ones within groups of twice the size.
inline fn add_earlier_half(totals: Row, size: Size) -> Row {
  row_by(k => totals[k] +% if k & size != 0 { totals[(k & ~(size - 1)) - 1] } else { 0 })
}
