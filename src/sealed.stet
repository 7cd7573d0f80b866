// Small files that are read whole: a value's bytes, and then their checksum.
import bytes { Bytes }
import crc
import io
import ./pages { Damaged }

pub fn encode<T: Bytes<bytes.Anywhere>>(value: T) -> List<u8> {
  var contents = bytes.encode(value)
  contents.put_le64(crc.crc64(0, contents))
  contents
}

// Returns none if there's no such file.
pub fn read<T: Bytes<bytes.Anywhere> + Owned>(folder: io.Folder, name: Str) -> T? {
  contents = folder.read(name) catch io.Error { reason: :missing, .. } { return none }
  end = contents.size - 8
  if end <= 0 or contents.load_le64(end) != crc.crc64(0, contents[..end]) {
    fail Damaged { file: folder.name_of(name), problem: "it fails its checksum" }
  }

  bytes.try_decode<T>(contents[..end])
    else fail Damaged { file: folder.name_of(name), problem: "its format is unknown" }
}

// Shows whether a file has changed or a copy has taken its place, without reading all of it. A
// write may keep the file's size and time, and then only the checksum shows it.
pub type Stamp { stat: io.Stat, checksum: List<u8>? }

// Returns none if there's no such file.
pub fn stamp(folder: io.Folder, name: Str) -> Stamp? {
  file = folder.open(name) catch io.Error { reason: :missing, .. } { return none }
  stat = file.stat()
  Stamp { stat, checksum: file.read_exact(max(stat.size, 8) - 8, 8) }
}
