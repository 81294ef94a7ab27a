// Keeps a growing list of four-cornered shapes on the GPU. They go there in batches, so only the
// last batch ever has to be sent again.
import gpu
import graphics { PipelineOptions }

const batch_size = 2048
const corner_order = [0, 1, 2, 2, 1, 3]

// Each shape lies over the ones before it.
pub const layering = PipelineOptions {
  blend: :alpha,
  depth: :ignore,
  cull: :neither,
  smooth_edges: false,
}

// `corners` makes two triangles of each shape in a batch. Its k is corner k % 4 of shape k / 4.
pub type Batches<T: Plain> {
  pub readonly buffers: List<gpu.Buffer<T>> = [],
  pub readonly corners: gpu.Buffer<u32>,
  count: Size = 0,
}

pub fn Batches.new<T: Plain>() -> Batches<T> {
  corners = List.filled_by(batch_size * 6, k => u32(k / 6 * 4 + corner_order[k % 6]))
  Batches { corners: gpu.Buffer.of(corners) }
}

// `items` has all that it had at the last call, and any new ones after those.
pub fn Batches.catch_up<T: Plain, Item>(edit self, items: [Item], shape_of: fn(Item) -> T) {
  if @count == items.size { return }
  @buffers.truncate(@count / batch_size)
  for batch in items[@buffers.size * batch_size..].chunks(batch_size) {
    @buffers.push(gpu.Buffer.of(batch.map(item => shape_of(item))))
  }

  @count = items.size
}
