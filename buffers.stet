// Names the two buffers that a sort moves its splats between.

import ./splat { Splat }

pub type Buffer = input | scratch

pub fn Buffer.other(self) -> Buffer {
  if self is :input { :scratch } else { :input }
}

pub spec fn Buffer.contents(self, input: [Splat], scratch: [Splat]) -> [Splat] {
  if self is :input { input } else { scratch }
}
