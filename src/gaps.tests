import ./layout { one_bucket }

fn place(bits: Str) -> Place {
  Place { address: bits.parse_digits(2) else 0, level: bits.size }
}

fn layout_of(buckets: Int) -> Layout {
  var layout = one_bucket
  for _ in 1..buckets { layout = layout.grown() }
  layout
}

test "a bucket that has split leaves the buckets that it made" {
  var gaps = Gaps(one_bucket)
  expect gaps.fill(place("000")) == [place("1"), place("10"), place("100")]
  expect gaps.fill(place("000")) is none
}

test "a bucket that others have rejoined answers for them all" {
  var gaps = Gaps(layout_of(7))
  expect gaps.fill(place("0")) is some([])
  expect Set.of(gaps.list()) == Set.of([place("001"), place("101"), place("11")])
}

type BucketCount = Int where 1 <= it <= 32

// Each answer is from the owner of some hash in some layout, as if the archive kept changing.
test "just the hashes that no answer covered are lacking, each in one part" (
  believed: BucketCount,
  answers: List<(BucketCount, u8)>,
) {
  var gaps = Gaps(layout_of(believed)), is_answered = [false; 32]
  for (buckets, some_hash) in answers {
    layout = layout_of(buckets)
    answered = layout.place_of(layout.address_of(Int(some_hash)))
    var is_news = false
    for hash in 0..32 {
      if hash % (1 << answered.level) != answered.address { continue }
      if not is_answered[hash] { is_news = true }
      is_answered[hash] = true
    }

    before = gaps.list()
    added = gaps.fill(answered)
    expect (added is not none) == is_news
    expect Set.of(added else []) == Set.of(gaps.list()).difference(Set.of(before))
    for hash in 0..32 {
      expect gaps.list().count(part => part.owns(hash)) == if is_answered[hash] { 0 } else { 1 }
    }
  }
}
