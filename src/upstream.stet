// Works out which notices reached some jobs through their inputs. A page's jobs tend to share a
// long history, so it's searched for many of them at once.
import ./affected { are_upstream, Chain, counted_fault, drew_on, inputs_of, leads_to, met }
import ./assessment { Assessment, Hit, has_hit }
import ./flows { Flows, max_searches }
import ./lineage { finds_sources, holds_sources, is_input }
import ./proofs/chains { draws_on_inputs }
import ./proofs/searches { are_inputs }
import ./state { State }

part proofs/upstream

// Under each job's id are positions in `counted`: those of the notices that exposed a job whose
// results it drew on.
pub type Upstream { counted: List<Text>, faults: Map<Text, List<Size>> }

pub spec fn Upstream.is_of(self, state: State, wanted: Text?) -> Bool {
  opaque

  (every notice: Text {
    if counted_fault(state, wanted, notice) is not none { @counted.has(notice) }
  }) and every id, positions in @faults { pick_upstream(positions, @counted, state, wanted, id) }
}

pub fn Upstream.new(found: Assessment, ids: [Text]) -> Upstream {
  claim every state: State, wanted: Text? {
    if found.is_of(state, wanted) { result.is_of(state, wanted) }
  }

  var faults = Map<Text, List<Size>>()
  for first in 0..ids.size by max_searches {
    batch = ids[first..].first_items(max_searches)
    jobs = batch.map(id => found.number(id))
    reached = found.inputs.sources_of_each(jobs)
    words = searches_that_met(found.hits, reached, found.faults.notices.size)
    for search, next in batch {
      met_faults = positions_with(words, search)
      proof search_finds_upstream(found, jobs[search], reached, search, met_faults)
      faults[next] = met_faults
    }
  }

  Upstream { counted: found.faults.notices, faults }
}

// Returns, for each fault, a bit for each search that has reached a job that met it.
fn searches_that_met(hits: [Hit], reached: Flows, fault_count: Size) -> List<u64> {
  claim result.size == fault_count
  claim every fault, word in result {
    every search in 0..max_searches {
      has_bit(word, search) == has_met(hits, reached, search, fault)
    }
  }

  var words = List.filled(fault_count, u64(0))
  for hit in hits {
    add_searches(edit words, hit.faults, searches_at_any(reached, hit.jobs))
  }

  words
}

fn searches_at_any(reached: Flows, jobs: [Size]) -> u64 {
  claim every search in 0..max_searches {
    has_bit(result, search) == any job in jobs { reached.has_reached(search, job) }
  }

  var searches: u64 = 0
  for next in jobs { searches |= reached.words[next] }
  searches
}

fn add_searches(edit words: List<u64>, faults: [Size], searches: u64) {
  claim words.size == (old words).size and have_gained(words, old words, faults, searches)

  for fault in faults { words[fault] |= searches }
}

fn positions_with(words: [u64], search: Size) -> List<Size> {
  proved require search < max_searches
  claim every at: Int {
    (any each in result { each == at }) == (words.get(at) is some(word) and has_bit(word, search))
  }

  var positions = List<Size>()
  for next, word in words {
    if (word >> search) & 1 == 1 { positions.push(next) }
  }

  positions
}

// Panics unless `id` is one of the jobs that this was made for.
pub fn Upstream.notices(self, id: Str) -> List<Text> {
  claim every state: State, wanted: Text? {
    if @is_of(state, wanted) { are_upstream(result, state, wanted, id) }
  }

  positions = @faults.get(id) else panic("only a job that was searched for is asked about")
  positions.map(at => @counted[at])
}
