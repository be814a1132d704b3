const manifest = "name Harbor Sans\n\nglyph .notdef\r\n  glyph eacute  # for French\nend\n"
const drawing = """
  width 520
  contour 0,0 10.5,-3
  component e
  component acute 120,0
  alternate eacute.swash
  end
  """

test "a manifest lists its glyphs" {
  expect parse(:manifest, manifest).map(reference => copy reference.name) == [".notdef", "eacute"]
  expect parse(:manifest, "end").is_empty()
}

test "a drawing lists its components and alternates" {
  expect parse(:drawing, drawing) == [
    Reference { relation: :component, name: "e" },
    Reference { relation: :component, name: "acute" },
    Reference { relation: :alternate, name: "eacute.swash" },
  ]
}

test "a file that's cut off anywhere is refused" {
  for size in 0..manifest.trim().size { expect parse(:manifest, manifest.bytes[..size]) fails _ }
  for size in 0..drawing.size { expect parse(:drawing, drawing.bytes[..size]) fails _ }
  expect parse(:manifest, "glyph a\n") fails :no_end
}

test "a line that could hide a reference is refused" {
  line = each(
    "compnent e",
    "component",
    "component e acute",
    "component ../e",
    "component é",
    "contour 0,0 component e",
    "# old\rcomponent e",
    "glyph e",
  )
  expect parse(:drawing, "width 1\n{line}\nend\n") fails :bad_line(2)
}

test "only comments may follow the end" {
  expect parse(:manifest, "end\n\n# saved by Ann\n").is_empty()
  expect parse(:manifest, "end\nglyph a\nend\n") fails :bad_line(2)
}

test "a name has 1 to 200 bytes" {
  expect is_glyph_name("a".repeat(200)) and not is_glyph_name("a".repeat(201))
  expect not is_glyph_name("")
}

test "a damaged file is refused, or names only valid glyphs" (position: u8, byte: u8) {
  var damaged = copy drawing.bytes
  damaged[Int(position) % drawing.size] = byte
  references = parse(:drawing, damaged) catch _ { return }
  expect references.all(reference => is_glyph_name(reference.name))
}

type Filler = nothing | blank | comment | detail
data Mention { is_alternate: Bool, name_size: u8, filler: Filler, has_comment: Bool }

test "every reference that's written is read back" (mentions: List<Mention>, has_cr: Bool) {
  format = each(Format.manifest, Format.drawing)
  var lines = List<Text>(), expected = List<Reference>()
  for mention in mentions {
    name = "endZ9_.-".repeat(25).first_bytes(Int(mention.name_size) % 200 + 1)
    relation: Relation = match format {
      :manifest => :glyph
      :drawing => if mention.is_alternate { :alternate } else { :component }
    }

    expected.push(Reference { relation, name })
    lines.push(if mention.has_comment { "\t{relation} {name}# end" } else { "{relation} {name}" })
    match mention.filler {
      :nothing => {}
      :blank => lines.push("")
      :comment => lines.push("# {relation} other")
      :detail => lines.push(if format is :manifest { "name The end" } else { "contour 1,2" })
    }
  }

  lines.push("end")
  expect parse(format, lines.join(if has_cr { "\r\n" } else { "\n" })) == expected
}
