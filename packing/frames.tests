fn framed(body: [u8], kind: Kind) -> List<u8> {
  var bytes = start(body.size)
  bytes.extend(body)
  finish(edit bytes, kind)
  bytes
}

test "a frame gives back its body, but only as its own kind" (body: List<u8>) {
  expect open(framed(body, :clocks), :clocks) == body
  expect open(framed(body, :summary), :summary) == body
  expect open(framed(body, :clocks), :summary) fails :wrong_kind
  expect open(framed(body, :summary), :clocks) fails :wrong_kind
}

test "a frame that's cut short or has more at the end is refused" (body: List<u8>, extra: u8) {
  bytes = framed(body, :clocks)
  for size in 0..bytes.size { expect open(bytes[..size], :clocks) fails :cut_short }
  expect open(bytes + [extra], :clocks) fails :too_long
}

test "a changed byte is refused, for a reason that goes by where it is" {
  var bytes = framed("body", :clocks)
  at = each(0..24)
  bytes[at] ^= 2
  match at {
    0..=3 => expect open(bytes, :clocks) fails :not_ours
    4..=5 => expect open(bytes, :clocks) fails :wrong_kind
    6 => expect open(bytes, :clocks) fails :unknown_format(3)
    7 => expect open(bytes, :clocks) fails :unknown_format(513)
    8..=15 => expect open(bytes, :clocks) fails :cut_short
    else => expect open(bytes, :clocks) fails :damaged
  }
}

expect "{BadBytes.cut_short}" == "the bytes are cut short"
expect "{BadBytes.unknown_format(2)}" == "the bytes are in format 2, which this release can't read"
