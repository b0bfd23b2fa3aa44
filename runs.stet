// Finds runs of text that can be copied as they are. A run goes on through single spaces, so most
// sentences are one run.

const lanes = 32

// Given the position of a byte of text, returns where its run ends: at a control byte, or at a
// space that doesn't have plain text right after it. With `stops_at_comma`, it also ends at a
// space that comes right after a comma.
pub simd fn end(bytes: [u8], start: Size, stops_at_comma: Bool = false) -> Size {
  require start < bytes.size
  claim start < result <= bytes.size
  claim result == bytes.size or bytes[result] <= ' '
  claim every at in start + 1..result {
    bytes[at] > ' ' or (bytes[at] == ' ' and at + 1 < result and bytes[at + 1] > ' ')
  }

  var at = start + 1
  while at + lanes < bytes.size {
    invariant every done in start + 1..at { not is_stop(bytes[done], bytes[done + 1]) }

    var stops = stops_at(bytes, at)
    if stops_at_comma { stops |= commas_before(bytes, at) }
    if stops != 0 { return at + stops.trailing_zeros() }
    at += lanes
  }

  while at + 1 < bytes.size {
    if bytes[at] <= ' ' {
      if is_stop(bytes[at], bytes[at + 1]) { return at }
      if stops_at_comma and is_spaced_comma(bytes[at - 1], bytes[at]) { return at }
    }

    at += 1
  }

  if at < bytes.size and bytes[at] <= ' ' { at } else { bytes.size }
}

inline fn stops_at(bytes: [u8], at: Size) -> u32 {
  require at + lanes < bytes.size
  claim every lane in 0..lanes {
    ((result >> lane) & 1 == 1) == is_stop(bytes[at + lane], bytes[at + lane + 1])
  }

  var stops: u32 = 0
  for lane in 0..lanes {
    stops |= if is_stop(bytes[at + lane], bytes[at + lane + 1]) { u32(1) << lane } else { 0 }
  }

  stops
}

inline fn commas_before(bytes: [u8], at: Size) -> u32 {
  require 0 < at and at + lanes < bytes.size
  claim every lane in 0..lanes {
    ((result >> lane) & 1 == 1) == is_spaced_comma(bytes[at + lane - 1], bytes[at + lane])
  }

  var stops: u32 = 0
  for lane in 0..lanes {
    stops |= if is_spaced_comma(bytes[at + lane - 1], bytes[at + lane]) {
      u32(1) << lane
    } else {
      0
    }
  }

  stops
}

inline fn is_spaced_comma(byte: u8, next: u8) -> Bool { (byte == ',') & (next == ' ') }

inline fn is_stop(byte: u8, next: u8) -> Bool { (byte < ' ') | ((byte == ' ') & (next <= ' ')) }
