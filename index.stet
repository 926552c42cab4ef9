// A hash table of numbers, which takes 6 to 13 bytes for each. It has no keys, so its user says
// whether a number is the right one.
//
// A bucket's slots are all compared at once, so most lookups take one load and no branch.

const bucket_size = 8

// The hash isn't secret, so someone could choose words that all collide. To keep lookups fast, a
// number is refused if this many buckets in a row are full.
const max_probes = 8

internal const max_collisions = max_probes * bucket_size

// A slot has its number plus 1 in as few low bits as the table's size allows, or 0 if it's free.
// The bits above are a *tag* from the hash, which rules out most other words. Slots fill in order.
type Bucket = [u32; bucket_size]

type Bits = Int where 3 <= it <= 32

internal type Search = found(u32) | absent | full

internal type Index {
  // There are 2^bits slots.
  bits: Bits,
  tag_mask: u32,
  buckets: List<Bucket>,
} where buckets.size > 0

internal fn Index.new(bits: Bits = 3) -> Index {
  Index {
    bits,
    tag_mask: u32.wrap(-1 << bits),
    buckets: List.filled((1 << bits) / bucket_size, [u32(0); bucket_size]),
  }
}

// Says whether it should be replaced by a larger one before it's given this number.
internal inline fn Index.is_too_small_for(self, number: Size) -> Bool {
  number >= @buckets.size * bucket_size * 5 / 8 and @bits < 32
}

// Returns an empty one of twice the size.
internal fn Index.doubled(self) -> Index { Index.new(@bits + 1) }

internal inline fn Index.prefetch(self, hash: u32) { @buckets.prefetch(@home(hash)) }

// Returns the number that this hash most likely has. It may be wrong, or not a number at all.
internal inline fn Index.guess(self, hash: u32) -> u32 {
  bucket = @buckets[@home(hash)]
  tag = @tag(hash)
  (bucket[(@matches(bucket, tag) | 0x80).trailing_zeros() & 7] ^ tag) -% 1
}

// Returns the number with this hash that `is_wanted` accepts.
internal inline fn Index.find(self, hash: u32, is_wanted: fn(u32) -> Bool) -> Search {
  tag = @tag(hash)
  for probe in 0..max_probes {
    bucket = @buckets[(@home(hash) + probe) & (@buckets.size - 1)]
    var matches = @matches(bucket, tag)
    while matches != 0 {
      slot = bucket[matches.trailing_zeros() & 7]
      if slot == 0 { return :absent }
      if is_wanted((slot ^ tag) - 1) { return :found((slot ^ tag) - 1) }
      matches &= matches - 1
    }

    if bucket[bucket_size - 1] == 0 { return :absent }
  }

  :full
}

// Returns false if there's no room for this hash, in which case `find` will say :full.
internal inline fn Index.insert(edit self, hash: u32, number: u32) -> Bool {
  slot = @tag(hash) | (number + 1)
  for probe in 0..max_probes {
    edit bucket = @buckets[(@home(hash) + probe) & (@buckets.size - 1)]
    var free: u32 = 0
    for k in 0..bucket_size {
      free |= if bucket[k] == 0 { u32(1) << k } else { 0 }
    }

    if free != 0 {
      bucket[free.trailing_zeros() & 7] = slot
      return true
    }
  }

  false
}

inline fn Index.home(self, hash: u32) -> Size { Int(hash) & (@buckets.size - 1) }

inline fn Index.tag(self, hash: u32) -> u32 { hash & @tag_mask }

// Returns a bit for each slot that has this tag.
inline fn Index.matches(self, bucket: Bucket, tag: u32) -> u32 {
  var matches: u32 = 0
  for k in 0..bucket_size {
    matches |= if (bucket[k] & @tag_mask) == tag { u32(1) << k } else { 0 }
  }

  matches
}
