import system { FakeDisk }
import ./samples { new_tables }

const sample = Index {
  bucket: Field { table: :pair_buckets, offset: 0 },
  chain: Field { table: :nodes, offset: 12 },
  last_id: :last_node,
}

// With few hashes, chains get long.
type Hash = u32 where it < 24
type Step = add(Hash) | remove(pick: u8)

test "the index finds just the records that are in it" (steps: List<Step>)
    with Fs, Disk, FileInfo, FileControl = FakeDisk.new() {
  var tables = new_tables(), hashes = Map<Id, u32>(), removed = Set<Id>()
  for step in steps {
    match step {
      :add(hash) => {
        id = sample.add_record(edit tables, (edit _tables, other) => hashes[other])
        sample.insert(edit tables, sample.bucket_of(edit tables, hash), id)
        hashes[id] = hash
      }
      :remove(pick) => if hashes.size > 0 {
        id = hashes.keys()[Int(pick) % hashes.size]
        bucket = sample.bucket_of(edit tables, hashes[id])
        if removed.has(id) {
          expect sample.remove(edit tables, bucket, id) fails failure.StoreError.damaged(_)
        } else {
          sample.remove(edit tables, bucket, id)
          removed.add(id)
        }
      }
    }
  }

  for id, hash in hashes {
    bucket = sample.bucket_of(edit tables, hash)
    found = sample.find(edit tables, bucket, (edit _tables, other) => other == id)
    expect (found is none) == removed.has(id)
  }
}
