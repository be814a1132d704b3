// Small catalogs for tests. Times are in seconds since 1970.
import ./catalog { Catalog }
import ./formats { Reference, Relation }
import ./glyphs { DraftCutoff, Glyph, Reading, Stay }

pub fn at(seconds: u16) -> Moment { Moment.from_seconds(seconds) }

pub fn cutoff(seconds: u16) -> DraftCutoff {
  DraftCutoff { date: at(seconds), time: MonotonicTime.distant_past() }
}

pub fn reading(relation: Relation, names: Str, modified: u16 = 0) -> Reading {
  references = names.words().map(name => Reference { relation, name })
  Reading { references, modified: at(modified) }
}

pub fn live(components: Str, modified: u16 = 0) -> Glyph {
  Glyph { live: reading(:component, components, modified) }
}

pub fn quarantined(components: Str, since: u16) -> Glyph {
  drawing = reading(:component, components)
  Glyph { quarantined: [Stay { since: at(since), drawing }] }
}

// It has one font, and a drawing is a draft if it was modified after 100.
pub fn catalog_of(font: Str, all: [(Str, Glyph)]) -> Catalog {
  var sample = Catalog.new(cutoff(100))
  sample.set_font("sans.font", reading(:glyph, font))
  for (name, glyph) in all { sample.set_glyph(name, glyph) }
  sample
}
