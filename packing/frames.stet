// The header and the checksum around everything that's turned into bytes. FORMAT.md describes them.

import crc

pub table Kind | number: u16 {
  clocks       | 1
  summary      | 2
}

// Why some bytes can't be read.
pub type BadBytes =
  | cut_short
  | too_long
  | not_ours
  | wrong_kind
  | unknown_format(u16)
  | damaged
  | malformed

BadBytes is Shown {
  fn text(self) -> Text {
    match self {
      :cut_short => "the bytes are cut short"
      :too_long => "there are more bytes after the end"
      :not_ours => "the bytes aren't a list of clocks or a summary"
      :wrong_kind => "the bytes hold another kind of thing"
      :unknown_format(number) => "the bytes are in format {number}, which this release can't read"
      :damaged => "the bytes don't match their checksum"
      :malformed => "the bytes match their checksum, but break the format's rules"
    }
  }
}

const signature: u32 = 0x454e_414c  // "LANE"
const format_number: u16 = 1

pub const header_size = 16
const checksum_size = 4

// Returns a blank header, with room to append a body of this size and then to `finish` it.
pub fn start(body_size: Size) -> List<u8> {
  claim result.size == header_size

  var bytes = List<u8>()
  bytes.reserve_exact(header_size + body_size + checksum_size)
  bytes.grow_by(header_size, 0)
  bytes
}

// Fills in the header, and appends the checksum.
pub fn finish(edit bytes: List<u8>, kind: Kind) {
  require bytes.size >= header_size

  claim is_framed(bytes, kind) and body_of(bytes) == (old bytes)[header_size..]

  bytes.store_le32(0, signature)
  bytes.store_le16(4, kind.number)
  bytes.store_le16(6, format_number)
  bytes.store_le64(8, u64(bytes.size + checksum_size))
  bytes.put_le32(crc.crc32c(0, bytes))
}

// Returns the body. A forger can make the checksum match, so the body still has to be checked.
pub fn open(bytes: [u8], kind: Kind) -> [u8] fails BadBytes {
  claim succeeds == is_framed(bytes, kind)
  claim if succeeds { result == body_of(bytes) }
  claim never panics

  if bytes.size < header_size + checksum_size { fail :cut_short }
  if bytes.load_le32(0) != signature { fail :not_ours }
  if bytes.load_le16(4) != kind.number { fail :wrong_kind }

  // A later format may have its size and its checksum elsewhere, so this comes before them.
  if bytes.load_le16(6) != format_number { fail :unknown_format(bytes.load_le16(6)) }
  if bytes.load_le64(8) > u64(bytes.size) { fail :cut_short }
  if bytes.load_le64(8) < u64(bytes.size) { fail :too_long }

  end = bytes.size - checksum_size
  if bytes.load_le32(end) != crc.crc32c(0, bytes[..end]) { fail :damaged }
  bytes[header_size..end]
}

// The rest is only for the claims, and is never compiled.

pub spec fn is_framed(bytes: [u8], kind: Kind) -> Bool {
  opaque
  end = bytes.size - checksum_size
  end >= header_size
    and bytes.load_le32(0) == signature
    and bytes.load_le16(4) == kind.number
    and bytes.load_le16(6) == format_number
    and bytes.load_le64(8) == bytes.size
    and bytes.load_le32(end) == crc.crc32c_of(0, bytes[..end])
}

pub spec fn body_of(bytes: [u8]) -> [u8] {
  opaque
  if bytes.size < header_size + checksum_size { return [] }
  bytes[header_size..bytes.size - checksum_size]
}

// Whether some good bytes have been cut short, added to, or changed in one place.
pub spec fn is_damaged(bad: [u8], good: [u8]) -> Bool {
  bad != good
    and (bad.is_prefix_of(good)
      or good.is_prefix_of(bad)
      or any at in 0..min(bad.size, good.size) { bad == good.with_item_at(at, bad[at]) })
}

pub proof fn damage_shows(bad: [u8], good: [u8], kind: Kind, read_as: Kind) {
  require is_framed(good, kind), is_damaged(bad, good)

  claim not is_framed(bad, read_as)

  if bad.size == good.size {
    prove every at in 0..good.size {
      bad != good.with_item_at(at, bad[at]) or not is_framed(bad, read_as)
    } by {
      if bad == good.with_item_at(at, bad[at]) { change_shows(bad, good, kind, read_as, at) }
    }
  }
}

proof fn change_shows(bad: [u8], good: [u8], kind: Kind, read_as: Kind, at: Int) {
  require is_framed(good, kind), 0 <= at < good.size, bad.size == good.size
  require bad == good.with_item_at(at, bad[at]), bad[at] != good[at]

  claim not is_framed(bad, read_as)

  end = good.size - checksum_size
  if at < end { crc.crc32c_shows_change(0, good[..end], at, bad[at]) }
}

pub proof fn kinds_differ(bytes: [u8]) {
  claim not (is_framed(bytes, :clocks) and is_framed(bytes, :summary))
}
