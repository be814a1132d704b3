// Simulated designers, whose saves race a running sweeper.
//
// Each has one font and its own glyphs, and remembers what it last drew. This module shares no code
// with the sweeper, so that it can judge it.
import error
import io
import random
import tasks

const letters = "abcdefghijklmnopqrstuvwxyz"
const accents: [Str] = ["acute", "grave", "ring"]
const max_font_glyphs = 8

// How long a designer waits for a rescue before calling the drawing lost.
const patience = 30s

pub data Tally {
  saves: Int = 0,
  reused: Int = 0,   // Drawings that were wanted again, and found in quarantine.
  redrawn: Int = 0,  // Drawings that were wanted again, after they had been deleted.
}

// The ways that editors save a file.
type SaveStyle = by_rename | in_place | moving_the_old_one_aside

data Drawing { contents: Text, uses: List<Text> }

type Designer {
  store: Path,
  id: Text,
  rng: random.Rng,
  font: List<Text> = [],
  drawings: Map<Text, Drawing> = Map(),
  in_use: Set<Text> = Set(),
  tally: Tally = Tally {},
}

// Fails as soon as a designer finds that a drawing in its font is gone or out of date.
pub fn run(store: Path, count: Size, duration: Duration, seed: u64) -> Tally {
  io.make_folders("{store}/fonts")
  io.make_folders("{store}/glyphs")
  end = Clock.monotonic() + duration
  tallies = tasks.map_index(count, index => {
    var designer = Designer { store, id: "sim{index + 1}", rng: random.stream(seed, index) }
    designer.work_until(end)
    designer.tally
  })

  Tally {
    saves: tallies.sum(tally => tally.saves),
    reused: tallies.sum(tally => tally.reused),
    redrawn: tallies.sum(tally => tally.redrawn),
  }
}

fn Designer.work_until(edit self, end: MonotonicTime) {
  @save_font()
  while Clock.monotonic() < end {
    name = @any_glyph()
    match @rng.below(4) {
      0 => @draw(name)
      1 => @proofread()
      else => @add_to_font(name)
    }

    @follow_references()
    @pause(60)
  }

  @proofread()
}

// Names look like sim1.e, sim1.e_acute and sim1.e_swash.
fn Designer.any_glyph(edit self) -> Text {
  letter = Char(letters[@rng.below(letters.size)])
  match @rng.below(4) {
    0 => "{@id}.{letter}"
    1 => "{@id}.{letter}_swash"
    else => "{@id}.{letter}_{accents[@rng.below(accents.size)]}"
  }
}

// A font that's full loses its oldest glyph.
fn Designer.add_to_font(edit self, name: Str) {
  @font.push_unique(name)
  if @font.size > max_font_glyphs { _ = @font.remove(0) }
  @save_font()
}

fn Designer.save_font(edit self) {
  lines = @font.map(name => "glyph {name}\n").join("")
  @save("fonts", "{@id}.font", "name Simulated {@id}\n{lines}end\n")
}

fn Designer.draw(edit self, name: Str) {
  references: List<(Str, Text)> = match name.cut('_') {
    (letter, some("swash")) => [("alternate", letter)]
    (letter, some(accent)) => [("component", letter), ("component", "{@id}.{accent}")]
    (_, none) if @rng.chance(0.5) => [("alternate", "{name}_swash")]
    else => []
  }

  // The width tells each revision from the others.
  lines = references.map(((keyword, target)) => "{keyword} {target}\n").join("")
  contents = "width {@tally.saves}\ncontour 0,0 250,700 500,0\n{lines}end\n"
  @save("glyphs", "{name}.glyph", contents)
  @drawings[name] = Drawing { contents, uses: references.map(((_, target)) => copy target) }
}

// Looks for each glyph that the last save has brought into use. If it's anywhere in the store now
// that the save is over, it's the sweeper's job to keep it. Otherwise it has to be drawn.
fn Designer.follow_references(edit self) {
  var reached = Set<Text>(), pending = copy @font
  while pending.pop() is some(name) {
    if not reached.add(name) { continue }
    if not @drawings.has(name) {
      @draw(name)
    } else if not @in_use.has(name) and not @look_for(name) {
      @tally.redrawn += 1
      @draw(name)
    }

    pending.extend(@drawings[name].uses)
  }

  @in_use = reached
}

fn Designer.look_for(edit self, name: Str) -> Bool {
  if io.exists(@drawing_path(name)) { return true }
  quarantine = io.list_names("{@store}/quarantine") catch io.Error { reason: :missing, .. } { [] }

  // It may have been rescued between the two looks.
  is_found =
    quarantine.any(file => file.starts_with("{name}.glyph.")) or io.exists(@drawing_path(name))
  if is_found { @tally.reused += 1 }
  is_found
}

fn Designer.proofread(self) {
  for name in @in_use {
    deadline = Clock.monotonic() + patience
    loop {
      contents = io.read_text(@drawing_path(name)) catch io.Error { reason: :missing, .. } {
        if Clock.monotonic() > deadline { fail error.other("{name} is in use, but it's missing") }
        sleep(5ms)
        continue
      }

      if contents == @drawings[name].contents { break }
      fail error.other("{name} isn't the drawing that was saved last")
    }
  }
}

fn Designer.drawing_path(self, name: Str) -> Path { "{@store}/glyphs/{name}.glyph" }

fn Designer.save(edit self, folder: Str, file_name: Str, contents: [u8]) {
  path: Path = "{@store}/{folder}/{file_name}"
  @tally.saves += 1
  match SaveStyle.all[@rng.below(SaveStyle.all.size)] {
    :by_rename => io.save(path, contents, durable: false)
    :in_place => @write_slowly(path, contents)
    :moving_the_old_one_aside => {
      aside: Path = "{@store}/{folder}/{file_name}~"
      io.rename(path, aside, durable: false) catch io.Error { reason: :missing, .. } {}
      @pause(10)
      @write_slowly(path, contents)
      io.remove(aside, durable: false)
    }
  }
}

fn Designer.write_slowly(edit self, path: Path, contents: [u8]) {
  file = io.open_to_write(path, durable: false)
  file.resize(0)
  cut = @rng.below(contents.size + 1)
  file.add(contents[..cut])
  @pause(10)
  file.add(contents[cut..])
  file.close()
}

fn Designer.pause(edit self, max_ms: Size) { sleep(1ms * @rng.below(max_ms + 1)) }

fn sleep(time: Duration) {
  if tasks.sleep(time) is not :woke { fail error.other("the simulation was stopped") }
}
