// Why `sort_roughly` gives each point a slot of its own. A tag holds a point and its bucket.

part of layout

spec fn in_bucket(tags: [Int], bucket: Int) -> Int {
  tags.count(tag => tag % bucket_count == bucket)
}

spec fn before_bucket(tags: [Int], bucket: Int) -> Int {
  tags.count(tag => tag % bucket_count < bucket)
}

// Where the sort puts an item: after the earlier buckets, and the earlier items of its own.
spec fn slot_of(tags: [Int], at: Int) -> Int {
  if not 0 <= at < tags.size { return 0 }
  before_bucket(tags, tags[at] % bucket_count) + in_bucket(tags[..at], tags[at] % bucket_count)
}

proof fn next_bucket(tags: [Int], bucket: Int) {
  claim before_bucket(tags, bucket + 1) == before_bucket(tags, bucket) + in_bucket(tags, bucket)
}

proof fn slot_is_in_bucket(tags: [Int], at: Int) {
  require 0 <= at < tags.size

  claim before_bucket(tags, tags[at] % bucket_count)
    <= slot_of(tags, at)
    < before_bucket(tags, tags[at] % bucket_count + 1)
}

proof fn two_slots_differ(tags: [Int], earlier: Int, at: Int) {
  require 0 <= earlier < at < tags.size

  claim slot_of(tags, earlier) != slot_of(tags, at)

  slot_is_in_bucket(tags, earlier)
  prove tags[..at] == tags[..earlier] + [tags[earlier]] + tags[earlier + 1..at]
}

proof fn slots_differ(tags: [Int], slots: [Int]) {
  require slots.size == tags.size, every at, slot in slots { slot == slot_of(tags, at) }

  claim is_numbering(slots)

  prove every at, slot in slots { 0 <= slot < slots.size } by { slot_is_in_bucket(tags, at) }
  prove every at in 0..slots.size {
    every earlier in 0..at { slots[earlier] != slots[at] }
  } by {
    two_slots_differ(tags, earlier, at)
  }
}
