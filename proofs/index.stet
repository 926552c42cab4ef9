// What an index holds.

part of index

// It has room in a slot for any number below this.
internal spec fn Index.limit(self) -> Int { (1 << @bits) - 1 }

spec fn fills_in_order(bucket: Bucket) -> Bool {
  every later in 0..bucket_size {
    every k in 0..later { bucket[k] != 0 or bucket[later] == 0 }
  }
}

spec fn Index.is_full_up_to(self, hash: u32, probes: Int) -> Bool {
  every probe in 0..min(probes, max_probes) { @buckets[@place(hash, probe)][bucket_size - 1] != 0 }
}

internal spec fn Index.is_full(self, hash: u32) -> Bool { @is_full_up_to(hash, max_probes) }

spec fn Index.is_slot_of(self, slot: u32, hash: u32, number: u32) -> Bool {
  slot != 0 and (slot & @tag_mask) == @tag(hash) and (slot ^ @tag(hash)) == number + 1
}

spec fn Index.has_at(self, hash: u32, number: u32, probe: Int) -> Bool {
  0 <= probe < max_probes
    and @is_full_up_to(hash, probe)
    and any k in 0..bucket_size { @is_slot_of(@buckets[@place(hash, probe)][k], hash, number) }
}

// Says whether a search for this hash would come to the number.
internal spec fn Index.has(self, hash: u32, number: u32) -> Bool {
  opaque
  any probe in 0..max_probes { @has_at(hash, number, probe) }
}

internal spec fn Index.keeps_all_of(self, before: Index) -> Bool {
  (every hash: u32 { @is_full(hash) or not before.is_full(hash) }) and every hash: u32 {
    every number: u32 { @has(hash, number) or not before.has(hash, number) }
  }
}
