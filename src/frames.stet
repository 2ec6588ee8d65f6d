// How sections are laid out in a file, so that damage to one leaves the others readable.
//
// There's no file header or index to lose. Each section is a frame that starts a disk block, and
// shares no block with another:
//
//     magic (4 bytes), CRC-64 of the rest (8), generation (8), tag (1), size (8), payload, zeros
//
// Numbers are big-endian. After a power cut, a block may still hold a frame from a file that was
// deleted. Its checksum is good, so it's the generation number that gives it away.
import crc

pub const block_size = 4096

// 0xff never occurs in UTF-8, so text that a player typed can't pose as a frame.
const magic: [u8; 4] = [0xff, 'S', 'A', 'V']

const checksum_at = 4
const generation_at = 12
const tag_at = 20
const size_at = 21
const payload_at = 29

pub data Frame { tag: u8, payload: List<u8> }

pub fn encode(generation: u64, frames: [Frame]) -> List<u8> {
  var file = List<u8>()
  for frame in frames {
    var checked = List<u8>()
    checked.put_be64(generation)
    checked.push(frame.tag)
    checked.put_be64(u64(frame.payload.size))
    checked.extend(frame.payload)

    file.extend(magic)
    file.put_be64(crc.crc64(0, checked))
    file.extend(checked)
    file.grow_to(file.size.round_up(block_size), 0)
  }

  file
}

// Returns the frames of this generation that are intact.
pub fn intact(generation: u64, file: [u8]) -> List<Frame> {
  var frames = List<Frame>()
  for at in 0..file.size by block_size {
    if first_frame(generation, file[at..]) is some(frame) { frames.push(frame) }
  }

  frames
}

fn first_frame(generation: u64, bytes: [u8]) -> Frame? {
  if not bytes.starts_with(magic) or bytes.be64(generation_at) != generation { return none }

  size = try Size.of(try bytes.be64(size_at))
  checked = try bytes.slice(generation_at, payload_at + size)
  if bytes.be64(checksum_at) != crc.crc64(0, checked) { return none }

  Frame { tag: bytes[tag_at], payload: bytes[payload_at..payload_at + size] }
}
