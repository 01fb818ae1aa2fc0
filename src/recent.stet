// Remembers which spots are within reach of those that were asked about lately. The search changes
// the same spots over and over, and finding their neighbours would take much of its time.
import ./nearby { Nearby }

pub type Recent { lists: List<List<u32>>, size: Int = 0, max_size: Int }

// It holds about `max_size` neighbours in all, and then starts afresh.
pub fn Recent.new(spots: Size, max_size: Int = 8_000_000) -> Recent {
  Recent { lists: List.filled(spots, []), max_size }
}

// Afterward, `list` has this spot's neighbours, until another is fetched.
pub fn Recent.fetch(edit self, near: Nearby, at: Size) {
  if not @lists[at].is_empty() { return }
  if @size > @max_size { self = Recent(@lists.size, @max_size) }
  @lists[at] = near.list(at).map(spot => u32(spot))
  @size += @lists[at].size
}

pub fn Recent.list(self, at: Size) -> [u32] { @lists[at] }
