import random
import ./samples

test "the search visits the same spots that the survey lists, however few it remembers" (
  seed: u32,
  max_size: u8,
) {
  site = samples.awkward(seed)
  near = Nearby(site)
  var recent = Recent(site.spots.size, max_size), rng = random.new(seed)
  for _ in 0..3 * site.spots.size {
    at = rng.below(site.spots.size)
    recent.fetch(near, at)
    expect recent.list(at).map(spot => Size(spot)) == near.list(at)
  }
}
