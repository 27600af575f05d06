// Makes bytes that are damaged, and bytes that are forged to have the right size and checksum.

import codec
import crc
import random { Rng }

pub fn bytes_of(words: [u64]) -> List<u8> { words.flat_map(word => copy word.le_bytes()[..]) }

pub fn from_hex(lines: [Str]) -> List<u8> { codec.from_hex(lines.join("")) else panic("not hex") }

// This follows FORMAT.md, and shares no code with the package.
pub fn framed(body: [u8], kind: u8) -> List<u8> {
  var bytes = concat(["LANE", [kind, 0, 1, 0], bytes_of([u64(body.size + 20)]), body])
  bytes.put_le32(crc.crc32c(0, bytes))
  bytes
}

// Returns every way of cutting the bytes short, adding one at the end, or changing one.
pub fn every_damage(bytes: [u8]) -> List<List<u8>> {
  var all = List.filled_by(bytes.size, size => copy bytes[..size])
  for byte in 0..256 { all.push(bytes + [u8(byte)]) }
  for at in 0..bytes.size {
    for flipped in 1..256 {
      var changed = copy bytes
      changed[at] ^= u8(flipped)
      all.push(changed)
    }
  }

  all
}

// Makes a few changes to the body, and frames it again.
pub fn forge(bytes: [u8], edit rng: Rng) -> List<u8> {
  var body = copy bytes[16..bytes.size - 4]
  for _ in 0..=rng.below(2) {
    if body.size < 8 { break }
    word_at = 8 * rng.below(body.size / 8)
    match rng.below(6) {
      0 => body.truncate(if rng.below(2) == 0 { word_at } else { rng.below(body.size) })
      1 => body.grow_by(8 * rng.below(4), 0)
      2 => body.store_le64(word_at, u64(rng.below(12)))
      3 => body.store_le64(word_at, u64.max_value() >> rng.below(64))
      else => body[rng.below(body.size)] ^= u8(1) << rng.below(8)
    }
  }

  framed(body, bytes[4])
}
