// How much each of a stage's pipes may carry. The pipes are kept in memory, so without this a stage
// that loops would use it all up.
import ./lines { line_count }

pub type Positive = Int where it > 0, "expected a positive whole number"

pub data Limits { lines: Positive, bytes: Positive }

pub type Limit = lines(Int) | bytes(Int)

pub spec fn fits(bytes: [u8], limits: Limits) -> Bool {
  line_count(bytes) <= limits.lines and bytes.size <= limits.bytes
}

// The position of the first byte that doesn't fit, and the limit that it passes.
pub data Excess { at: Size, limit: Limit }

// Looks on from `start`. `newlines` counts those before it, and is kept up for the next call.
pub fn Limits.first_excess(self, bytes: [u8], start: Size, edit newlines: Int) -> Excess? {
  proved require start <= bytes.size and fits(bytes[..start], self)
  proved require newlines == bytes[..start].count_of('\n')
  claim if result is some(excess) {
    start <= excess.at < bytes.size
      and fits(bytes[..excess.at], self)
      and not fits(bytes[..excess.at + 1], self)
      and excess.limit
        == if line_count(bytes[..excess.at + 1]) > @lines {
          Limit.lines(@lines)
        } else {
          Limit.bytes(@bytes)
        }
  } else {
    fits(bytes, self) and newlines == bytes.count_of('\n')
  }

  for at in start..bytes.size {
    invariant newlines == bytes[..at].count_of('\n') and fits(bytes[..at], self)

    if newlines == @lines { return Excess { at, limit: :lines(@lines) } }
    if at == @bytes { return Excess { at, limit: :bytes(@bytes) } }
    if bytes[at] == '\n' { newlines += 1 }
  }

  none
}
