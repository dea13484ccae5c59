part of assessment

// In all of these, `ids` has the id of the job that has each number.

// These are the positions of just those faults that the run met.
spec fn are_met(positions: [Size], run: Block, faults: [Block]) -> Bool {
  (every at in positions {
    at < faults.size and share_a_moment_on_a_machine(run, faults[at])
  })
    and every at, fault in faults {
      if share_a_moment_on_a_machine(run, fault) { positions.has(at) }
    }
}

spec fn is_hit(state: State, faults: [Block], id: Str, positions: [Size]) -> Bool {
  opaque

  positions.size > 0
    and state.jobs.contents().get(id) is some(job)
    and are_met(positions, job.run, faults)
}

spec fn is_missed(state: State, faults: [Block], id: Str) -> Bool {
  opaque

  if state.jobs.contents().get(id) is some(job) { are_met([], job.run, faults) } else { true }
}

spec fn is_in_a_hit(job: Int, hits: [Hit]) -> Bool {
  any hit in hits {
    any each in hit.jobs { each == job }
  }
}

spec fn are_hits(state: State, faults: [Block], ids: [Text], hits: [Hit]) -> Bool {
  (every hit in hits {
    every job in hit.jobs {
      job < ids.size and is_hit(state, faults, ids[job], hit.faults)
    }
  }) and every job, id in ids { is_missed(state, faults, id) or is_in_a_hit(job, hits) }
}

spec fn are_grouped(state: State, faults: [Block], ids: [Text], groups: Groups) -> Bool {
  (every positions, jobs in groups {
    every job in jobs {
      job < ids.size and is_hit(state, faults, ids[job], positions)
    }
  })
    and every job, id in ids {
      is_missed(state, faults, id) or any _, jobs in groups {
        any each in jobs { each == job }
      }
    }
}

proof fn hits_are_met(
  state: State,
  wanted: Text?,
  faults: Faults,
  ids: [Text],
  hits: [Hit],
  job: Int,
  at: Int,
) {
  require faults.are_standing(state, wanted), are_hits(state, faults.blocks, ids, hits)
  require 0 <= job < ids.size, 0 <= at < faults.notices.size
  claim has_hit(hits, job, at) == met(state, wanted, ids[job], faults.notices[at])

  prove every hit in hits {
    if any each in hit.jobs { each == job } {
      (any each in hit.faults { each == at }) == met(state, wanted, ids[job], faults.notices[at])
    }
  }
}

proof fn hits_are_direct(state: State, wanted: Text?, faults: Faults, ids: [Text], hits: [Hit]) {
  require faults.are_standing(state, wanted), are_hits(state, faults.blocks, ids, hits)
  claim every job, id in ids { is_direct(state, wanted, id) == is_in_a_hit(job, hits) }
}

spec fn is_affected(state: State, wanted: Text?, id: Str) -> Bool {
  is_direct(state, wanted, id) or is_downstream(state, wanted, id)
}

proof fn fed_are_affected(
  state: State,
  wanted: Text?,
  ids: [Text],
  inputs: [List<Size>],
  starts: BitSet,
  stops: BitSet,
) {
  require is_free(state, ids, inputs, stops)
  require every job, id in ids { starts.has(job) == is_direct(state, wanted, id) }
  claim every job, id in ids {
    is_fed(inputs, starts, stops, job) == is_affected(state, wanted, id)
  }

  prove every job, id in ids {
    if is_fed(inputs, starts, stops, job) { is_affected(state, wanted, id) }
  } by {
    fed_has_source(state, ids, inputs, starts, stops, job)
  }

  prove every job, id in ids {
    every source: Text {
      if (source == id or drew_on(state, id, source)) and is_direct(state, wanted, source) {
        is_fed(inputs, starts, stops, job)
      }
    }
  } by {
    source_feeds(state, ids, inputs, starts, stops, job, source)
  }
}
