// Finds a field of a wide record by its name, without a search through them all.
import fnv
import ./value { Field }

// A hash table that holds only positions, so it's small beside the fields. Those whose names share
// a bucket are chained in order, from `first` of that bucket through `next` of each field, and a
// chain ends at the number of fields. Names that all share a bucket just make it a plain search.
pub type NameIndex { first: List<u32>, next: List<u32> }

pub NameIndex is Equal

fn bucket_of(name: Str, buckets: Size) -> Size {
  require buckets > 0

  Int(fnv.hash_32(name.bytes)) % buckets
}

// Whether a chain that gets to `link` hasn't missed a field of its bucket from `start` on.
spec fn is_next(link: Int, fields: [Field], bucket: Int, start: Int) -> Bool {
  start <= link <= fields.size
    and (link == fields.size or bucket_of(fields[link].name, fields.size) == bucket)
    and every at in start..link { bucket_of(fields[at].name, fields.size) != bucket }
}

pub spec fn NameIndex.is_of(self, fields: [Field]) -> Bool {
  fields.size > 0
    and @first.size == fields.size
    and @next.size == fields.size
    and (every bucket, link in @first { is_next(link, fields, bucket, 0) })
    and every at, link in @next {
      is_next(link, fields, bucket_of(fields[at].name, fields.size), at + 1)
    }
}

pub fn NameIndex.new(fields: [Field]) -> NameIndex {
  require fields.size > 0
  claim result.is_of(fields)

  end = u32(fields.size)
  var first = List.filled(fields.size, end), next = List.filled(fields.size, end)
  for at in reverse 0..fields.size {
    invariant every bucket, link in first { is_next(link, fields, bucket, at) }

    bucket = bucket_of(fields[at].name, fields.size)
    next[at] = first[bucket]
    first[bucket] = u32(at)
  }

  NameIndex { first, next }
}

pub fn NameIndex.find(self, fields: [Field], name: Str) -> Size? {
  proved require @is_of(fields)
  claim result == fields.find_where(field => field.name == name)

  bucket = bucket_of(name, fields.size)
  var at = Int(@first[bucket])
  while at < fields.size {
    invariant at == fields.size or bucket_of(fields[at].name, fields.size) == bucket
    invariant every earlier in 0..at { fields[earlier].name != name }

    if fields[at].name == name { return at }
    at = Int(@next[at])
  }

  none
}
