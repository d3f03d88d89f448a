// What can be wrong with packed bytes, and the checksums by which rows and pictures notice it.

import crc
import ./row_format { Version }

pub type Damaged = truncated | bad_checksum | unknown_version(u8) | wrong_width | malformed

Damaged is Shown {
  fn text(self) -> Text {
    match self {
      :truncated => "the data ends too soon"
      :bad_checksum => "the data doesn't match its checksum"
      :unknown_version(number) => {
        "the data is in version {number} of the format, not 1 to {Version.all.size}"
      }
      :wrong_width => "a row isn't as wide as its picture"
      :malformed => "the data wasn't written by this package"
    }
  }
}

// The last four bytes are the checksum of the others.
pub spec fn has_checksum(bytes: [u8]) -> Bool {
  end = bytes.size - 4
  0 <= end
    and bytes.size <= Size.max_items()
    and crc.crc32c(0, bytes[..end]) == bytes.load_le32(end)
}

pub fn add_checksum(edit bytes: List<u8>) {
  claim has_checksum(bytes) and bytes[..bytes.size - 4] == old bytes

  bytes.put_le32(crc.crc32c(0, bytes))
}

// Returns the bytes that come before their checksum.
pub fn checked(bytes: [u8]) -> [u8] fails Damaged {
  claim succeeds == has_checksum(bytes)
  claim if succeeds { result == bytes[..bytes.size - 4] }

  end = bytes.size - 4
  if end < 0 { fail :truncated }
  if crc.crc32c(0, bytes[..end]) != bytes.load_le32(end) { fail :bad_checksum }
  bytes[..end]
}
