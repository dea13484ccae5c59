// A set of names or ids is stored and shown as a list that's sorted and has no repeats.

// `texts` has those of `given`, in order and once each.
pub spec fn is_set_of(texts: [Text], given: [[u8]]) -> Bool {
  (every j in 0..texts.size {
    every i in 0..j { texts[i] < texts[j] }
  })
    and (every text in texts { given.has(text) })
    and every text in given {
      any kept in texts { kept == text }
    }
}

pub fn sorted_set(take texts: List<Text>) -> List<Text> {
  claim is_set_of(result, old texts) and result.size <= old texts.size

  texts.sort()
  texts.dedup()
  texts
}
