// What several routes read and send in the same way.
import error
import json
import time { Timestamp }
import server/http
import ./blocks { Second }

pub type PageSize = Int where 1 <= it <= 200

pub data Paging is http.Query { cursor: Text = "", limit: PageSize = 50 }

// Narrows a report to one notice, or to the jobs that started at `from` or later, and before `to`.
pub data Scope is http.Query { notice: Text?, from: Timestamp?, to: Timestamp? }

// A scope that's been checked.
pub data Question { notice: Text?, from: Second, to: Second }

pub fn Scope.question(self) -> Question {
  claim if succeeds {
    result.notice == @notice
      and (if @from is some(given) { is_at(given, result.from) } else { result.from == 0 })
      and if @to is some(given) { is_at(given, result.to) } else { result.to == blocks.max_second }
  }

  from = @from.map(given => read_second("from", given)) else 0
  to = @to.map(given => read_second("to", given)) else blocks.max_second
  if to < from { fail bad_field("to", "can't be before from") }
  Question { notice: @notice, from, to }
}

pub fn bad_field(field: Str, reason: error.Sentence) -> error.Error {
  error.with_field(error.bad_request(reason), field)
}

// The time is exactly this many seconds after the start of 1970.
pub spec fn is_at(time: Timestamp, second: Int) -> Bool {
  time.to_parts().0 == second and time.to_parts().1 == 0
}

// A fraction is refused, since rounding it either way could make or hide an overlap.
pub fn read_second(field: Str, given: Timestamp) -> Second {
  claim succeeds == (given.to_parts().0 >= 0 and given.to_parts().1 == 0)
  claim if succeeds { is_at(given, result) }

  (seconds, nanoseconds) = given.to_parts()
  if nanoseconds != 0 { fail bad_field(field, "must be a whole second") }
  Second.of(seconds) else fail bad_field(field, "can't be before 1970")
}

pub fn timestamp(second: Second) -> Timestamp {
  claim is_at(result, second)

  Timestamp.of(Moment.from_seconds(second))
}

// A refusal that tells the caller which of their names it's about. Those aren't logged.
pub fn about_names(status: u16, code: error.Sentence, message: Literal, names: Str) -> error.Error {
  error.with_sentence(error.new(status, code: code), message, [("names", names)])
}

pub fn error_response(request: http.Request, failure: error.Error) -> http.Response {
  some((message, values)) = failure.sentence() else return http.coded_errors(request, failure)
  var body = json.object().put("error", failure.client_code()).put("message", message)
  for (name, value) in values { body = body.put(name, value) }
  http.json(failure.status, body.finish())
}
