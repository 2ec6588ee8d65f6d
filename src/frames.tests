// The second frame fills two blocks exactly, so the frames start at blocks 0, 1 and 3.
fn three_frames() -> List<Frame> {
  [
    Frame { tag: 1, payload: "first".bytes },
    Frame { tag: 2, payload: List.filled(2 * block_size - payload_at, u8('x')) },
    Frame { tag: 3, payload: "third".bytes },
  ]
}

// Where the bytes of each of those frames start and end, without its padding.
const spans = [(0, 34), (4096, 12288), (12288, 12322)]

fn frames_where(is_kept: fn(Int, Int) -> Bool) -> List<Frame> {
  var kept = List<Frame>()
  for i, frame in three_frames() {
    if is_kept(spans[i].0, spans[i].1) { kept.push(frame) }
  }

  kept
}

test "frames read back" (generation: u64, frames: List<Frame>) {
  expect intact(generation, encode(generation, frames)) == frames
}

test "a flipped bit costs the frame that it's in, and no other" {
  var file = encode(7, three_frames())
  for at in 0..file.size {
    bit = u8(1) << (at % 8)
    file[at] ^= bit
    expect intact(7, file) == frames_where((start, end) => not (start <= at < end))
    file[at] ^= bit
  }
}

test "a file that's cut short keeps the frames that end before the cut" {
  file = encode(7, three_frames())
  for size in 0..=file.size {
    expect intact(7, file[..size]) == frames_where((_, end) => end <= size)
  }
}

test "a block that's left over from another generation is ignored" {
  stale = encode(2, three_frames())[..block_size] + encode(7, three_frames())[block_size..]
  expect intact(7, stale).map(frame => frame.tag) == [2, 3]
}
