// The text formats of font manifests and glyph drawings, which README.md describes.
//
// A file ends with the line `end`, so that one that's half written can be told from a short one. An
// unknown keyword is an error, since skipping a misspelled `component` would lose a reference.

// A file's name has at most 255 bytes, and a quarantined drawing's includes a suffix and a time.
const max_name_bytes = 200

pub type Format = manifest | drawing
pub type Relation = glyph | component | alternate
pub data Reference { relation: Relation, name: Text }
pub type SyntaxError = no_end | bad_line(Int)

type Line = blank | detail | reference(Reference) | end

pub fn is_glyph_name(name: Str) -> Bool {
  1 <= name.size <= max_name_bytes
    and name.bytes.all(byte => byte.is_letter() or byte.is_digit() or byte is '_' | '.' | '-')
}

// Returns the glyphs that a file refers to, in the order that it names them.
pub fn parse(format: Format, contents: [u8]) -> List<Reference> {
  var references = List<Reference>(), has_ended = false, line_number = 0
  for text in contents.split('\n') {
    line_number += 1
    line = parse_line(format, text) else fail SyntaxError.bad_line(line_number)
    if has_ended and line is not :blank { fail SyntaxError.bad_line(line_number) }
    match line {
      :blank | :detail => {}
      :reference(reference) => references.push(reference)
      :end => has_ended = true
    }
  }

  if not has_ended { fail SyntaxError.no_end }
  references
}

fn parse_line(format: Format, line: [u8]) -> Line? {
  // Where lines end in a bare CR, a comment would hide all the lines after it.
  if line.trim().has('\r') { return none }
  text = line.cut('#').0.utf8_lossy()
  words = text.words().list()
  match (format, words[..]) {
    (_, []) => :blank
    (_, ["end"]) => :end
    (:manifest, ["name", _, ..]) => :detail
    (:manifest, ["glyph", name]) => reference_to(name, :glyph)
    (:drawing, ["width", width]) if is_number(width) => :detail
    (:drawing, ["contour", ..]) if words[1..].all(word => is_point(word)) => :detail
    (:drawing, ["component", name]) => reference_to(name, :component)
    (:drawing, ["component", name, offset]) if is_point(offset) => reference_to(name, :component)
    (:drawing, ["alternate", name]) => reference_to(name, :alternate)
    else => none
  }
}

fn reference_to(name: Str, relation: Relation) -> Line? {
  if is_glyph_name(name) { :reference(Reference { relation, name }) } else { none }
}

fn is_number(word: Str) -> Bool { word.to_float() is not none }

fn is_point(word: Str) -> Bool {
  (x, some(y)) = word.cut(',') else return false
  is_number(x) and is_number(y)
}
