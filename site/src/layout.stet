// Everything that's on the wall. Every change to it is made here, where the brackets' rule is kept.
import ./energy { Kind }
import ./measurement { Measurement, Resistances }
import ./pegboard { Hole }
import ./track { Balls, Bracket, Mark, Span, Track, can_hang, is_moved_down, max_brackets }

pub const max_tracks = 3

// A copy hangs this many rows below its original, by the first of these that fits.
const copy_drops = [2, -2, 1, -1]

// A rolling ball is held back by this fraction of the force that presses it on the track. On a
// measured surface, each ball has its own.
pub table Surface | label: Str | resistance: F64? {
  polished        | "Polished" | 0.005
  plastic         | "Plastic"  | 0.015
  felt            | "Felt"     | 0.05
  measured        | "Measured" | none
}

pub table Refusal   | message: Str {
  hole_taken        | "That hole already has a bracket."
  loose_piece       | "Each piece of track needs a bracket at both ends."
  too_many_brackets | "A track can have up to 40 brackets."
  too_many_tracks   | "The wall has room for three tracks."
  last_track        | "The wall needs at least one track."
  no_room           | "There's no room for that here. Move the brackets apart first."
  not_measured      | "Measure the track first."
  copy_off_board    | "There's no room on the board for a copy, above this track or below it."
  copy_holes_taken  | "There's no room for a copy, since holes that it needs already have brackets."
}

pub type Layout {
  pub readonly tracks: List<Track>,
  pub readonly surface: Surface,
  pub readonly measurement: Measurement? = none,
}
  claim @surface != :measured or @measurement is not none
  claim 1 <= @tracks.size <= max_tracks
  claim every track in @tracks { 2 <= track.brackets.size <= max_brackets }
  claim every track in @tracks { can_hang(track.brackets) }
  // No hole is used twice, by one track or by two.
  claim every t in 0..@tracks.size {
    every u in 0..@tracks.size {
      every b in 0..@tracks[t].brackets.size {
        every c in 0..@tracks[u].brackets.size {
          (t == u and b == c) or @tracks[t].brackets[b].hole != @tracks[u].brackets[c].hole
        }
      }
    }
  }

// A wall with one straight ramp.
pub fn Layout.new(from: Hole, to: Hole) -> Layout {
  if from == to { fail Refusal.hole_taken }
  Layout { tracks: [ramp(from, to)], surface: :plastic }
}

fn ramp(from: Hole, to: Hole) -> Track {
  Track { brackets: [Bracket { hole: from }, Bracket { hole: to }] }
}

pub fn Layout.is_free(self, hole: Hole) -> Bool {
  claim result == every track in @tracks {
    every bracket in track.brackets { bracket.hole != hole }
  }

  not @tracks.any(track => track.uses(hole))
}

// The first free hole in a direction, stepping over those that are taken.
pub fn Layout.next_free(self, from: Hole, right: Int, down: Int) -> Hole? {
  require right != 0 or down != 0

  var hole = try from.shifted(right, down)
  while not @is_free(hole) { hole = try hole.shifted(right, down) }

  hole
}

pub fn Layout.has_bracket(self, lane: Int, index: Int) -> Bool {
  0 <= lane < @tracks.size and 0 <= index < @tracks[lane].brackets.size
}

spec fn has_same_surface(before: Layout, after: Layout) -> Bool {
  after.surface == before.surface and after.measurement == before.measurement
}

// The surface and the other tracks are as they were, and so are this track's ball and release.
spec fn differs_only_in_brackets(before: Layout, after: Layout, lane: Int) -> Bool {
  has_same_surface(before, after)
    and after.tracks.size == before.tracks.size
    and every other, track in before.tracks {
      after.tracks[other].balls == track.balls
        and after.tracks[other].release == track.release
        and (other == lane or after.tracks[other].brackets == track.brackets)
    }
}

pub fn Layout.move_bracket(edit self, lane: Int, index: Int, hole: Hole) {
  require @has_bracket(lane, index)
  claim succeeds == (old @is_free(hole) or old @tracks[lane].brackets[index].hole == hole)
  claim if fails { identical(self, old self) } else { @tracks[lane].brackets[index].hole == hole }

  // Every other bracket stays put, and no stretch changes between open, tube and gap.
  claim differs_only_in_brackets(old self, self, lane)
  claim @tracks[lane].brackets.size == old @tracks[lane].brackets.size
  claim every at, was in old @tracks[lane].brackets {
    @tracks[lane].brackets[at]
      == if at == index and succeeds { Bracket { ..was, hole } } else { was }
  }

  if @tracks[lane].brackets[index].hole == hole { return }
  if not @is_free(hole) { fail Refusal.hole_taken }
  @tracks[lane].brackets[index].hole = hole
}

// The new bracket carries on the track that it follows, so one in a gap lengthens the piece before.
pub fn Layout.add_bracket(edit self, lane: Int, after: Int, hole: Hole) {
  require @has_bracket(lane, after)
  claim succeeds == (old @is_free(hole) and old @tracks[lane].brackets.size < 40)
  claim if fails { identical(self, old self) }
  claim if succeeds {
    @has_bracket(lane, after + 1) and @tracks[lane].brackets[after + 1].hole == hole
  }

  claim differs_only_in_brackets(old self, self, lane)
  claim if succeeds {
    @tracks[lane].brackets.size == old @tracks[lane].brackets.size + 1
      and every at, was in old @tracks[lane].brackets {
        @tracks[lane].brackets[if at <= after { at } else { at + 1 }].hole == was.hole
      }
  }

  // Every stretch but the one that's split stays open, a tube or a gap.
  claim if succeeds {
    every at, was in old @tracks[lane].brackets {
      @tracks[lane].brackets[if at < after { at } else { at + 1 }].onward == was.onward
    }
  }

  var brackets = @tracks[lane].brackets
  if brackets.size == max_brackets { fail Refusal.too_many_brackets }
  if not @is_free(hole) { fail Refusal.hole_taken }
  onward = brackets[after].onward
  if onward == :gap { brackets[after].onward = :open }
  brackets.insert(after + 1, Bracket { hole, onward })
  @tracks[lane].brackets = hung(brackets)
}

// Taking away the bracket at a piece's end widens the gap, and doesn't close it.
pub fn Layout.remove_bracket(edit self, lane: Int, index: Int) {
  require @has_bracket(lane, index)
  claim if fails { identical(self, old self) }
  claim if succeeds { @is_free(old @tracks[lane].brackets[index].hole) }
  claim differs_only_in_brackets(old self, self, lane)
  claim if succeeds {
    @tracks[lane].brackets.size == old @tracks[lane].brackets.size - 1
      and every at, now in @tracks[lane].brackets {
        now.hole == (old @tracks[lane].brackets)[if at < index { at } else { at + 1 }].hole
      }
  }

  // Every stretch but the two that are joined stays open, a tube or a gap.
  claim if succeeds {
    every at, now in @tracks[lane].brackets {
      at == index - 1
        or now.onward == (old @tracks[lane].brackets)[if at < index { at } else { at + 1 }].onward
    }
  }

  var brackets = @tracks[lane].brackets
  removed = brackets.remove(index)
  if removed.onward == :gap and index > 0 { brackets[index - 1].onward = :gap }
  @tracks[lane].brackets = hung(brackets)
}

pub fn Layout.set_span(edit self, lane: Int, index: Int, span: Span) {
  require @has_bracket(lane, index)
  claim succeeds or span == :gap
  claim if fails { identical(self, old self) } else { @tracks[lane].brackets[index].onward == span }
  claim differs_only_in_brackets(old self, self, lane)
  claim @tracks[lane].brackets.size == old @tracks[lane].brackets.size
  claim every at, was in old @tracks[lane].brackets {
    @tracks[lane].brackets[at].hole == was.hole
      and (at == index or @tracks[lane].brackets[at].onward == was.onward)
  }

  var brackets = @tracks[lane].brackets
  brackets[index].onward = span
  @tracks[lane].brackets = hung(brackets)
}

fn hung(take brackets: List<Bracket>) -> List<Bracket> {
  if not can_hang(brackets) { fail Refusal.loose_piece }
  brackets
}

pub fn Layout.add_track(edit self, from: Hole, to: Hole) {
  claim if fails { identical(self, old self) } else { @tracks == old @tracks + [ramp(from, to)] }
  claim succeeds
    == (old @tracks.size < 3 and from != to and old @is_free(from) and old @is_free(to))
  claim has_same_surface(old self, self)

  if @tracks.size == max_tracks { fail Refusal.too_many_tracks }
  if from == to or not @is_free(from) or not @is_free(to) { fail Refusal.hole_taken }
  @tracks.push(ramp(from, to))
}

// Whether each of a track's brackets, this many rows lower, would be on the board and in a free
// hole.
spec fn fits_lower(layout: Layout, track: Track, down: Int) -> Bool {
  every bracket in track.brackets {
    1 <= bracket.hole.row + down <= 26
      and layout.is_free(Hole { ..bracket.hole, row: bracket.hole.row + down })
  }
}

spec fn rows_down_for_copy(layout: Layout, track: Track) -> Int? {
  if fits_lower(layout, track, 2) { return 2 }
  if fits_lower(layout, track, -2) { return -2 }
  if fits_lower(layout, track, 1) { return 1 }
  if fits_lower(layout, track, -1) { -1 } else { none }
}

pub fn Layout.copy_track(edit self, lane: Int) {
  require 0 <= lane < @tracks.size
  spec original = old @tracks[lane]
  spec rows_down = rows_down_for_copy(old self, original)
  claim succeeds == (old @tracks.size < 3 and rows_down is not none)
  claim if fails { identical(self, old self) }
  claim if succeeds {
    rows_down is some(down) and is_moved_down(original, @tracks[@tracks.size - 1], down)
  }

  // The copy is the last track, and all else is as it was.
  claim if succeeds { @tracks[..@tracks.size - 1] == old @tracks }
  claim has_same_surface(old self, self)

  if @tracks.size == max_tracks { fail Refusal.too_many_tracks }
  var refusal = Refusal.copy_off_board
  for down in copy_drops {
    twin = @tracks[lane].moved_down(down) else continue
    if twin.brackets.all(bracket => @is_free(bracket.hole)) { return @tracks.push(twin) }
    refusal = :copy_holes_taken
  }

  fail refusal
}

pub fn Layout.remove_track(edit self, lane: Int) {
  require 0 <= lane < @tracks.size
  claim succeeds == (old @tracks.size > 1)
  claim if fails { identical(self, old self) }
  claim if succeeds { @tracks == (old @tracks)[..lane] + (old @tracks)[lane + 1..] }
  claim has_same_surface(old self, self)

  if @tracks.size == 1 { fail Refusal.last_track }
  _ = @tracks.remove(lane)
}

pub fn Layout.set_balls(edit self, lane: Int, balls: Balls) {
  require 0 <= lane < @tracks.size
  claim has_same_surface(old self, self) and @tracks.size == old @tracks.size
  claim every at, was in old @tracks {
    @tracks[at] == if at == lane { Track { ..was, balls } } else { was }
  }

  @tracks[lane].balls = balls
}

pub fn Layout.set_release(edit self, lane: Int, release: Mark) {
  require 0 <= lane < @tracks.size
  claim has_same_surface(old self, self) and @tracks.size == old @tracks.size
  claim every at, was in old @tracks {
    @tracks[at] == if at == lane { Track { ..was, release } } else { was }
  }

  @tracks[lane].release = release
}

pub fn Layout.set_surface(edit self, surface: Surface) {
  claim succeeds == (surface != :measured or @measurement is not none)
  claim @surface == if succeeds { surface } else { old @surface }
  claim @tracks == old @tracks and @measurement == old @measurement

  if surface == :measured and @measurement is none { fail Refusal.not_measured }
  @surface = surface
}

// Takes a measurement in place of any that the wall had, and chooses it as the surface.
pub fn Layout.measure(edit self, measurement: Measurement) {
  claim @measurement == measurement and @surface == :measured and @tracks == old @tracks

  @measurement = measurement
  @surface = :measured
}

// This wall as it's opened in place of ours. If it has no measurement, it takes over the one we
// had.
pub fn Layout.opened_over(self, ours: Layout) -> Layout {
  claim result.tracks == @tracks and result.surface == @surface
  claim result.measurement == if @measurement is none { ours.measurement } else { @measurement }

  Layout { ..self, measurement: if @measurement is none { ours.measurement } else { @measurement } }
}

pub fn Layout.resistances(self, kind: Kind) -> Resistances {
  claim if @surface.resistance is some(likely) {
    result.likely == likely and result.least == likely * 0.5 and result.most == likely * 2.0
  } else {
    @measurement is some(measured) and identical(result, measured.resistances(kind))
  }

  // No wall has a resistance that would drive a ball on, or that the claims about pace leave out.
  claim 0.0 <= result.least <= 0.25 and 0.0 <= result.likely <= 0.25 and 0.0 <= result.most <= 0.25

  if @surface.resistance is some(likely) {
    return Resistances { least: likely / 2.0, likely, most: likely * 2.0 }
  }

  (@measurement else panic("the surface wasn't measured")).resistances(kind)
}
