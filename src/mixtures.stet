// Each theme's mixture of tags, laid out so that the heaviest tags are found without reading the
// rest.

import masks
import parallel
import ./shortlist { Entry, Shortlist }

const block_size = 16

type Block = [F64; block_size]
type Weight = F64 where 0.0 <= it <= 1.0

// A tag's peak is its greatest weight in any theme, and the tags are ranked by it, highest first.
pub type Mixtures {
  pub readonly theme_count: Size,
  ranked_tags: List<u32>,
  ranks: List<u32>,
  ranked_peaks: List<F64>,
  // For each 16 ranks, a block of weights for each theme.
  blocks: List<Block>,
  // Each theme's greatest weight.
  leading: List<Weight>,
}

// `weight` takes a tag and a theme, and must be from 0 to 1.
pub fn Mixtures.new(
  tag_count: Size,
  theme_count: Size,
  weight: pure fn(Int, Int) -> F64,
) -> Mixtures {
  claim result.theme_count == theme_count

  tag_peaks = parallel.filled_by(tag_count, tag => {
    var peak = 0.0
    for theme in 0..theme_count { peak = max(peak, weight(tag, theme)) }
    peak
  })

  // Positive floats are in the same order as their bits.
  var ranked_tags = List.filled_by(tag_count, tag => u32(tag))
  var ranks = List.filled(tag_count, u32(0))
  ranked_tags.sort_by_int(tag => -Int(tag_peaks[tag].bits()))
  for rank, tag in ranked_tags { ranks[tag] = u32(rank) }

  ranked_peaks = ranked_tags.map(tag => tag_peaks[tag])
  blocks = parallel.filled_by(tag_count.ceil_div(block_size) * theme_count, at => {
    var block = [0.0; block_size]
    for k, tag in ranked_tags.chunk_up_to(at / theme_count, block_size) {
      block[k] = weight(tag, at % theme_count)
    }

    block
  })

  var leading = List<Weight>.filled(theme_count, 0.0)
  for at, block in blocks {
    for each in block {
      leading[at % theme_count] = max(leading[at % theme_count], each)
    }
  }

  Mixtures { theme_count, ranked_tags, ranks, ranked_peaks, blocks, leading }
}

// A tag is prominent in a theme if it has this fraction of the leading tag's weight.
const prominent = 0.5

// Returns the proportions in which a tag is divided among the themes. All weights are smaller in a
// theme with more tags, so a tag that's prominent anywhere is measured against each theme's leader.
// That would crowd a faint tag that's on all kinds of books into the broadest themes, so any other
// goes by its weights.
pub fn Mixtures.proportions_of(self, tag: Int) -> List<F64> {
  claim result.size == @theme_count
  claim result.any(part => part > 0.0) == @has_weight(tag)
  claim every theme, own in result {
    if @leads(tag, theme) { result.all(part => part <= own) }
  }

  rank = Int(@ranks[tag])
  weights = List.filled_by(@theme_count, theme => @weight_at(rank, theme))
  fractions = List.filled_by(@theme_count, theme => fraction(weights[theme], @leading[theme]))
  if fractions.any(each => each >= prominent) { fractions } else { weights }
}

fn fraction(weight: F64, leading: Weight) -> F64 {
  require not (weight > leading)
  claim (result > 0.0) == (weight > 0.0) and result <= 1.0
  claim if weight > 0.0 and weight == leading { result == 1.0 }

  if weight > 0.0 { weight / leading } else { 0.0 }
}

pub spec fn Mixtures.has_weight(self, tag: Int) -> Bool {
  any theme in 0..@theme_count { @weight(tag, theme) > 0.0 }
}

// Whether a tag has a theme's greatest weight.
pub spec fn Mixtures.leads(self, tag: Int, theme: Int) -> Bool {
  @weight(tag, theme) > 0.0 and @leading.get(theme) is some(most) and @weight(tag, theme) == most
}

spec fn Mixtures.weight(self, tag: Int, theme: Int) -> F64 {
  rank = @ranks.get(tag) else return 0.0
  block = @blocks.get(rank / block_size * @theme_count + theme) else return 0.0
  block[rank % block_size]
}

inline fn Mixtures.weight_at(self, rank: Int, theme: Int) -> F64 {
  @blocks[rank / block_size * @theme_count + theme][rank % block_size]
}

// A weight under this fraction of another is only a trace beside it.
const trace_fraction = 0.01

// A search leaves traces of one theme's tags in another. A rare tag's weight is small too, but it
// isn't small beside that tag's own peak.
inline fn Mixtures.belongs(self, rank: Int, theme: Int) -> Bool {
  weight = @weight_at(rank, theme)
  weight > 0.0 and weight >= trace_fraction * min(@ranked_peaks[rank], @leading[theme])
}

// Lists a theme's leading tag, and those that are more than a trace beside it, the heaviest and
// then the earliest first.
pub fn Mixtures.main_tags(self, theme: Int) -> List<u32> {
  least = trace_fraction * @leading[theme]
  var main = List<(F64, u32)>()
  for rank, tag in @ranked_tags {
    if @ranked_peaks[rank] < least { break }
    weight = @weight_at(rank, theme)
    if weight >= least { main.push((weight, tag)) }
  }

  main.sorted_by(((weight, tag)) => (-weight, tag)).map(((_, tag)) => tag)
}

// Rounding can take a sum of 100 shares of a weight past that weight, but by far less than this.
const rounding_margin = 1.000001

// Mixes the themes by `percents`, which total 100. Returns up to `count` tags that belong to one of
// those themes, the heaviest and then the earliest first. `excluded` must be in order.
pub simd fn Mixtures.heaviest(
  self,
  percents: [u8],
  excluded: [u32],
  count: Size,
) -> List<Entry<F64>> {
  proved require excluded.is_sorted()
  claim result.size <= count
  claim every entry in result { is_allowed(entry, excluded) }

  if count == 0 { return [] }
  var shares = List<(Int, F64)>()
  shares.reserve(percents.size)
  for theme, percent in percents {
    if percent > 0 { shares.push((theme, F64(percent) / 100.0)) }
  }

  var best = Shortlist(count, 0.0)
  for number in 0..@ranked_tags.size.ceil_div(block_size) {
    invariant best.capacity == count and best.kept().all(each => is_allowed(each, excluded))

    if @ranked_peaks[number * block_size] * rounding_margin < best.bar.score { break }
    blocks = @blocks.chunk(number, @theme_count)
    var sums = [0.0; block_size]
    for (theme, share) in shares {
      block = blocks[theme]
      for k in 0..block_size { sums[k] += share * block[k] }
    }

    bar = best.bar.score
    var likely = u64(masks.bitmask_x16(k => (sums[k] >= bar) & (sums[k] > 0.0)))
    while likely != 0 {
      k = masks.first_set_bit(likely)
      likely = masks.clear_first_set_bit(likely)
      rank = number * block_size + k
      tag = @ranked_tags[rank]
      entry = Entry { score: sums[k], place: tag }
      if best.admits(entry)
          and not is_among(tag, excluded)
          and shares.any(((theme, _)) => @belongs(rank, theme)) {
        best.offer(entry)
      }
    }
  }

  best.best_first()
}

spec fn is_allowed(entry: Entry<F64>, excluded: [u32]) -> Bool {
  every tag in excluded { tag != entry.place }
}

inline fn is_among(tag: u32, sorted: [u32]) -> Bool {
  proved require sorted.is_sorted()
  claim result == sorted.has(tag)

  sorted.get(sorted.partition_point(other => other < tag)) == tag
}
