// A hash table of numbers, which takes 6 to 13 bytes for each. It has no keys, so its user says
// whether a number is the right one.
//
// A bucket's slots are all compared at once, so most lookups take one load and no branch.

part proofs/index

const bucket_size = 8

// The hash isn't secret, so someone could choose words that all collide. To keep lookups fast, a
// number is refused if this many buckets in a row are full.
const max_probes = 8

internal const max_collisions = max_probes * bucket_size

// A slot has its number plus 1 in as few low bits as the table's size allows, or 0 if it's free.
// The bits above are a *tag* from the hash, which rules out most other words. Slots fill in order.
type Bucket = [u32; bucket_size]

type Bits = Int where 3 <= it <= 32

internal type Search = found(u32) | absent | full

internal type Index {
  // There are 2^bits slots.
  bits: Bits,
  tag_mask: u32,
  buckets: List<Bucket>,
} where buckets.size > 0
  claim @tag_mask == (1 << 32) - (1 << @bits) and @buckets.size * bucket_size == 1 << @bits
  claim every bucket in @buckets { fills_in_order(bucket) }

internal fn Index.new(bits: Bits = 3) -> Index {
  claim result.limit() == (1 << bits) - 1

  Index {
    bits,
    tag_mask: u32.wrap(-1 << bits),
    buckets: List.filled((1 << bits) / bucket_size, [u32(0); bucket_size]),
  }
}

// Says whether it should be replaced by a larger one before it's given this number.
internal inline fn Index.is_too_small_for(self, number: Size) -> Bool {
  claim result or number < @limit() or @limit() == u32.max_value()

  number >= @buckets.size * bucket_size * 5 / 8 and @bits < 32
}

// Returns an empty one of twice the size.
internal fn Index.doubled(self) -> Index {
  claim result.limit() > @limit()

  Index.new(@bits + 1)
}

internal inline fn Index.prefetch(self, hash: u32) { @buckets.prefetch(@home(hash)) }

// Returns the number that this hash most likely has. It may be wrong, or not a number at all.
internal inline fn Index.guess(self, hash: u32) -> u32 {
  bucket = @buckets[@home(hash)]
  tag = @tag(hash)
  (bucket[(@matches(bucket, tag) | 0x80).trailing_zeros() & 7] ^ tag) -% 1
}

// Returns the number with this hash that `is_wanted` accepts.
internal inline fn Index.find(self, hash: u32, is_wanted: fn(u32) -> Bool) -> Search {
  claim if result is :found(number) { is_wanted(number) }
  claim every number: u32 {
    if @has(hash, number) and result is not :found(_) { not is_wanted(number) }
  }

  claim if result is :absent { not @is_full(hash) }

  tag = @tag(hash)
  for probe in 0..max_probes {
    invariant every number: u32 {
      every earlier in 0..probe {
        if @has_at(hash, number, earlier) { not is_wanted(number) }
      }
    }

    bucket = @buckets[@place(hash, probe)]
    var matches = @matches(bucket, tag)
    while matches != 0 {
      invariant every k in 0..32 {
        if has_bit32(matches, k) { k < bucket_size and (bucket[k] & @tag_mask) == tag }
      }

      invariant every k in 0..bucket_size {
        if (bucket[k] & @tag_mask) == tag and not has_bit32(matches, k) {
          bucket[k] != 0 and not is_wanted((bucket[k] ^ tag) -% 1)
        }
      }

      slot = bucket[matches.trailing_zeros() & 7]
      if slot == 0 { return :absent }
      if is_wanted((slot ^ tag) - 1) { return :found((slot ^ tag) - 1) }
      matches &= matches - 1
    }

    if bucket[bucket_size - 1] == 0 { return :absent }
  }

  :full
}

// Returns false if there's no room for this hash, in which case `find` will say :full.
internal inline fn Index.insert(edit self, hash: u32, number: u32) -> Bool {
  spec before = old self

  claim @limit() == before.limit() and @keeps_all_of(before)
  claim number < u32.max_value()
  claim if number < @limit() {
    if result { @has(hash, number) } else { @is_full(hash) }
  }

  slot = @tag(hash) | (number + 1)
  for probe in 0..max_probes {
    invariant self == before and @is_full_up_to(hash, probe)

    edit bucket = @buckets[@place(hash, probe)]
    var free: u32 = 0
    for k in 0..bucket_size {
      free |= if bucket[k] == 0 { u32(1) << k } else { 0 }
    }

    if free != 0 {
      bucket[free.trailing_zeros() & 7] = slot
      prove if number < @limit() { @has_at(hash, number, probe) } by {
        prove @is_slot_of(slot, hash, number)
        prove @buckets[@place(hash, probe)][free.trailing_zeros() & 7] == slot
      }

      return true
    }
  }

  false
}

inline fn Index.home(self, hash: u32) -> Size { Int(hash) & (@buckets.size - 1) }

inline fn Index.place(self, hash: u32, probe: Size) -> Size {
  claim result < @buckets.size

  (@home(hash) + probe) & (@buckets.size - 1)
}

inline fn Index.tag(self, hash: u32) -> u32 { hash & @tag_mask }

// Returns a bit for each slot that has this tag.
inline fn Index.matches(self, bucket: Bucket, tag: u32) -> u32 {
  claim every k in 0..32 {
    has_bit32(result, k) == (k < bucket_size and (bucket[k] & @tag_mask) == tag)
  }

  var matches: u32 = 0
  for k in 0..bucket_size {
    matches |= if (bucket[k] & @tag_mask) == tag { u32(1) << k } else { 0 }
  }

  matches
}
