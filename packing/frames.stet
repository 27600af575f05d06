// The header and the checksum around everything that's turned into bytes. FORMAT.md describes them.

import crc

pub table Kind | number: u16 {
  clocks       | 1
  summary      | 2
}

// Why some bytes can't be read.
pub type BadBytes =
  | cut_short
  | too_long
  | not_ours
  | wrong_kind
  | unknown_format(u16)
  | damaged
  | malformed

BadBytes is Shown {
  fn text(self) -> Text {
    match self {
      :cut_short => "the bytes are cut short"
      :too_long => "there are more bytes after the end"
      :not_ours => "the bytes aren't a list of clocks or a summary"
      :wrong_kind => "the bytes hold another kind of thing"
      :unknown_format(number) => "the bytes are in format {number}, which this release can't read"
      :damaged => "the bytes don't match their checksum"
      :malformed => "the bytes match their checksum, but break the format's rules"
    }
  }
}

const signature: u32 = 0x454e_414c  // "LANE"
const format_number: u16 = 1

pub const header_size = 16
const checksum_size = 4

// Returns a blank header, with room to append a body of this size and then to `finish` it.
pub fn start(body_size: Size) -> List<u8> {
  var bytes = List<u8>()
  bytes.reserve_exact(header_size + body_size + checksum_size)
  bytes.grow_by(header_size, 0)
  bytes
}

// Fills in the header, and appends the checksum.
pub fn finish(edit bytes: List<u8>, kind: Kind) {
  require bytes.size >= header_size

  bytes.store_le32(0, signature)
  bytes.store_le16(4, kind.number)
  bytes.store_le16(6, format_number)
  bytes.store_le64(8, u64(bytes.size + checksum_size))
  bytes.put_le32(crc.crc32c(0, bytes))
}

// Returns the body. A forger can make the checksum match, so the body still has to be checked.
pub fn open(bytes: [u8], kind: Kind) -> [u8] fails BadBytes {
  if bytes.size < header_size + checksum_size { fail :cut_short }
  if bytes.load_le32(0) != signature { fail :not_ours }
  if bytes.load_le16(4) != kind.number { fail :wrong_kind }

  // A later format may have its size and its checksum elsewhere, so this comes before them.
  if bytes.load_le16(6) != format_number { fail :unknown_format(bytes.load_le16(6)) }
  if bytes.load_le64(8) > u64(bytes.size) { fail :cut_short }
  if bytes.load_le64(8) < u64(bytes.size) { fail :too_long }

  end = bytes.size - checksum_size
  if bytes.load_le32(end) != crc.crc32c(0, bytes[..end]) { fail :damaged }
  bytes[header_size..end]
}
