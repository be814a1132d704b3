// What staff can send: a question, a change to a record, or a drawing to restore.
import ./answers { Question }
import ./changes { Change }
import ./formats

pub type Request = question(Question) | change(Change) | restore(path: Text)

pub const usage = "ask `status`, `preview`, `why GLYPH`, `review`, `approve ID`, "
  + "`keep GLYPH`, `release GLYPH`, `kept` or `restore PATH`"

pub fn Request.line(self) -> Text {
  match self {
    :question(:status) => "status"
    :question(:preview) => "preview"
    :question(:why(name)) => "why {name}"
    :question(:review) => "review"
    :question(:kept) => "kept"
    :change(:approve(list_id)) => "approve {list_id}"
    :change(:keep(name)) => "keep {name}"
    :change(:release(name)) => "release {name}"
    :restore(path) => "restore {path}"
  }
}

pub fn parse(line: Str) -> Request? {
  match line.words().list()[..] {
    ["status"] => :question(:status)
    ["preview"] => :question(:preview)
    ["why", name] if formats.is_glyph_name(name) => :question(:why(name))
    ["review"] => :question(:review)
    ["kept"] => :question(:kept)
    ["approve", list_id] => :change(:approve(list_id))
    ["keep", name] if formats.is_glyph_name(name) => :change(:keep(name))
    ["release", name] if formats.is_glyph_name(name) => :change(:release(name))
    ["restore", path] => :restore(path)
    else => none
  }
}

// The reply while the daemon has no catalog that it can trust.
pub fn Request.reply_if_suspended(self, reason: Str) -> List<Text> {
  line = "suspended: {reason}"
  if self is :change(_) | :restore(_) | :question(:kept) { answers.refusal(line) } else { [line] }
}

test "a line that's misspelled, or has the wrong operands, isn't a request" {
  expect parse(each("", "sweep", "why", "why a b", "why ../a", "status now")) is none
  expect parse(each("keep", "keep a b", "keep ../a", "release", "release a/b", "kept a", "approve"))
    is none
  expect parse(each("restore", "restore quarantine/a.glyph.5 b")) is none
}
