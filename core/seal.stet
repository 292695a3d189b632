// Wraps saved bytes so that damage to them shows.
//
// Sealed bytes are a mark (4 bytes), their whole size (8), the contents, and a CRC-64 of all that
// (8). Numbers are little-endian. The size is there since a checksum only makes it unlikely that
// bytes could be cut off or added.

import crc { crc64_of, crc64_shows_change }

// The 3 is for the third format, which was the first to have a seal.
const mark: [u8] = "svp3"

pub const head_size = 12
pub const tail_size = 8

pub spec fn is_sealed(saved: [u8]) -> Bool {
  end = saved.size - tail_size
  head_size <= end
    and saved[..4] == mark
    and saved.load_le64(4) == saved.size
    and saved.load_le64(end) == crc64_of(0, saved[..end])
}

pub spec fn contents_of(saved: [u8]) -> [u8] {
  require saved.size >= head_size + tail_size

  saved[head_size..saved.size - tail_size]
}

// Fills in the head and the tail, around contents that are already in place.
pub fn close(edit saved: [u8]) {
  require saved.size >= head_size + tail_size
  claim is_sealed(saved), contents_of(saved) == contents_of(old saved)

  end = saved.size - tail_size
  saved[..4].copy_from(mark)
  saved.store_le64(4, u64(saved.size))
  saved.store_le64(end, crc.crc64(0, saved[..end]))
}

// The contents, or none if the seal is broken.
pub fn open(saved: [u8]) -> [u8]? {
  claim (result is not none) == is_sealed(saved)
  claim if result is some(contents) { contents == contents_of(saved) }

  end = saved.size - tail_size
  if end < head_size or saved[..4] != mark or saved.load_le64(4) != u64(saved.size) { return none }
  if saved.load_le64(end) != crc.crc64(0, saved[..end]) { return none }
  saved[head_size..end]
}

pub proof fn a_changed_byte_shows(saved: [u8], at: Int, byte: u8) {
  require is_sealed(saved), 0 <= at < saved.size, byte != saved[at]
  claim not is_sealed(saved.with_item_at(at, byte))

  end = saved.size - tail_size
  if at < end { crc64_shows_change(0, saved[..end], at, byte) }
}
