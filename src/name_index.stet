// Finds a field of a wide record by its name, without a search through them all.
import fnv
import ./value { Field }

// A hash table that holds only positions, so it's small beside the fields. Those whose names share
// a bucket are chained in order, from `first` of that bucket through `next` of each field, and a
// chain ends at the number of fields. Names that all share a bucket just make it a plain search.
pub type NameIndex { first: List<u32>, next: List<u32> }

pub NameIndex is Equal

fn bucket_of(name: Str, buckets: Size) -> Size {
  require buckets > 0

  Int(fnv.hash_32(name.bytes)) % buckets
}

pub fn NameIndex.new(fields: [Field]) -> NameIndex {
  require fields.size > 0

  end = u32(fields.size)
  var first = List.filled(fields.size, end), next = List.filled(fields.size, end)
  for at in reverse 0..fields.size {
    bucket = bucket_of(fields[at].name, fields.size)
    next[at] = first[bucket]
    first[bucket] = u32(at)
  }

  NameIndex { first, next }
}

// `fields` are those that the index was made from.
pub fn NameIndex.find(self, fields: [Field], name: Str) -> Size? {
  var at = Int(@first[bucket_of(name, fields.size)])
  while at < fields.size {
    if fields[at].name == name { return at }
    at = Int(@next[at])
  }

  none
}
