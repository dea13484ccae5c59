// The route by which owners say what they've checked or discarded. A request is saved whole, or not
// at all.
import error
import json { Json }
import server/http { Request, Response }
import server/verbs { Verbs }
import ./access { Viewer }
import ./hostlist
import ./state { Answer, database, Note, State }
import ./wire

const max_entries = 10_000
const max_notice_ids = 100_000

pub fn add_routes(edit router: http.Router<Text>) {
  router.with(
    http.Options { max_body: 8_000_000, cpu: 2s },
    group => group.write("POST /answers", post),
  )
}

data Entry is Json { job: Text, checked: List<Text> = [], discarded: Bool = false, note: Note? }
data Entries is Json { answers: List<Entry> }
data Saved is Json { saved: Int }

fn post(viewer: Viewer, request: Request, sent: Entries) -> Response {
  request.compute(() => check_entries(sent.answers))
  database.write(request, viewer.caller, (state, _) => {
    save(edit state, viewer, sent.answers)
    http.json_of(200, Saved { saved: sent.answers.size })
  })
}

fn check_entries(entries: [Entry]) {
  if entries.size > max_entries or entries.sum(entry => entry.checked.size) > max_notice_ids {
    fail error.new(
      413,
      "a request may have {max_entries} answers and {max_notice_ids} notice ids",
      code: "too_large",
    )
  }

  var jobs = Set<Text>()
  for at, entry in entries {
    if jobs.has(entry.job) {
      fail wire.bad_field("answers[{at}].job", "is in this request twice")
    }

    jobs.add(entry.job)
  }
}

fn save(edit state: State, viewer: Viewer, entries: [Entry]) {
  for entry in entries {
    if not (access.may_answer(state, viewer, entry.job)
        and entry.checked.all(id => state.notices.has(id))) {
      fail error.not_found()
    }
  }

  for entry in entries {
    match entry.answer() {
      some(answer) => state.answers.put(entry.job, answer)
      none => state.answers.remove(entry.job)
    }
  }
}

// Returns none if the entry says nothing.
fn Entry.answer(self) -> Answer? {
  note = if @note is some(text) and not text.is_empty() { @note } else { none }
  if @checked.is_empty() and not @discarded and note is none { return none }
  Answer { checked: hostlist.sorted_set(@checked), discarded: @discarded, note }
}
