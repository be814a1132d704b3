// What staff can send: a question, a change to a record, or a drawing to restore.
import ./answers { Question }
import ./changes { Change }
import ./formats

pub type Request = question(Question) | change(Change) | restore(path: Text)

pub const usage = "ask `status`, `preview`, `why GLYPH`, `review`, `approve ID`, "
  + "`keep GLYPH`, `release GLYPH`, `kept` or `restore PATH`"

pub fn Request.line(self) -> Text {
  match self {
    :question(question) => question.line()
    :change(:approve(list_id)) => "approve {list_id}"
    :change(:keep(name)) => "keep {name}"
    :change(:release(name)) => "release {name}"
    :restore(path) => "restore {path}"
  }
}

pub fn parse(line: Str) -> Request? {
  match line.words().list()[..] {
    ["approve", list_id] => :change(:approve(list_id))
    ["keep", name] if formats.is_glyph_name(name) => :change(:keep(name))
    ["release", name] if formats.is_glyph_name(name) => :change(:release(name))
    ["restore", path] => :restore(path)
    else => :question(try answers.parse_question(line))
  }
}

// The reply while the daemon has no catalog that it can trust.
pub fn Request.reply_if_suspended(self, reason: Str) -> List<Text> {
  line = "suspended: {reason}"
  if self is :change(_) | :restore(_) | :question(:kept) { answers.refusal(line) } else { [line] }
}

test "other lines aren't requests" {
  expect parse(each("keep", "keep a b", "keep ../a", "release", "release a/b", "kept a", "approve"))
    is none
  expect parse(each("restore", "restore quarantine/a.glyph.5 b")) is none
}
