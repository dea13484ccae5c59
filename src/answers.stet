// The route by which owners say what they've checked or discarded. A request is saved whole, or not
// at all.
import error
import json { Json }
import server/http { Request, Response }
import server/verbs { Verbs }
import ./access { Viewer }
import ./affected
import ./sorted_sets { is_set_of, sorted_set }
import ./state { Answer, database, Note, State }
import ./wire

const max_entries = 10_000
const max_notice_ids = 100_000

pub fn add_routes(edit router: http.Router<Text>) {
  router.with(
    http.Options { max_body: 8_000_000, cpu: 2s },
    group => group.write("POST /answers", post),
  )
}

data Entry is Json { job: Text, checked: List<Text> = [], discarded: Bool = false, note: Note? }
data Entries is Json { answers: List<Entry> }
data Saved is Json { saved: Int }

fn post(viewer: Viewer, request: Request, sent: Entries) -> Response {
  request.compute(() => check_entries(sent.answers))
  database.write(request, viewer.caller, (state, _) => {
    save(edit state, viewer, sent.answers)
    http.json_of(200, Saved { saved: sent.answers.size })
  })
}

fn check_entries(entries: [Entry]) {
  claim succeeds
    == (entries.size <= 10_000
      and entries.sum(entry => entry.checked.size) <= 100_000
      and entries.all_distinct(entry => entry.job))

  if entries.size > max_entries or entries.sum(entry => entry.checked.size) > max_notice_ids {
    fail error.new(
      413,
      "a request may have {max_entries} answers and {max_notice_ids} notice ids",
      code: "too_large",
    )
  }

  var jobs = Set<Text>()
  for at, entry in entries {
    invariant entries[..at].all_distinct(done => done.job)
    invariant every job: Text {
      jobs.has(job) == any done in entries[..at] { done.job == job }
    }

    if jobs.has(entry.job) {
      fail wire.bad_field("answers[{at}].job", "is in this request twice")
    }

    jobs.add(entry.job)
  }
}

spec fn Entry.is_allowed(self, state: State, viewer: Viewer) -> Bool {
  affected.is_owned_by(state, viewer.name, @job)
    and every id in @checked { state.notices.contents().has(id) }
}

spec fn Entry.is_stored_as(self, stored: Answer?) -> Bool {
  opaque

  has_note = @note is some(text) and text.size > 0
  answer = stored else return @checked.size == 0 and not @discarded and not has_note
  (@checked.size > 0 or @discarded or has_note)
    and is_set_of(answer.checked, @checked)
    and answer.discarded == @discarded
    and if has_note { answer.note == @note } else { answer.note is none }
}

fn save(edit state: State, viewer: Viewer, entries: [Entry]) {
  // Someone else's job gets the very same refusal as one that doesn't exist.
  claim succeeds == every entry in entries { entry.is_allowed(old state, viewer) }
  claim if fails refusal {
    identical(refusal, error.not_found()) and identical(state, old state)
  }

  claim if succeeds and entries.all_distinct(entry => entry.job) {
    every entry in entries { entry.is_stored_as(state.answers.contents().get(entry.job)) }
  }

  // Nothing else changes, and so nobody else's answer does.
  claim identical(state, State { ..old state, answers: state.answers })
  claim every id: Text {
    if not affected.is_owned_by(old state, viewer.name, id)
        or not entries.any(entry => entry.job == id) {
      state.answers.contents().get(id) == (old state).answers.contents().get(id)
    }
  }

  for entry in entries {
    if not (access.may_answer(state, viewer, entry.job)
        and entry.checked.all(id => state.notices.has(id))) {
      fail error.not_found()
    }
  }

  for at, entry in entries {
    invariant if entries.all_distinct(each => each.job) {
      every done in entries[..at] { done.is_stored_as(state.answers.contents().get(done.job)) }
    }

    match entry.answer() {
      some(answer) => state.answers.put(entry.job, answer)
      none => state.answers.remove(entry.job)
    }
  }
}

// Returns none if the entry says nothing.
fn Entry.answer(self) -> Answer? {
  claim @is_stored_as(result)

  note = if @note is some(text) and not text.is_empty() { @note } else { none }
  if @checked.is_empty() and not @discarded and note is none { return none }
  Answer { checked: sorted_set(@checked), discarded: @discarded, note }
}
