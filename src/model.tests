// A slow, plain chart, written from SPEC.md, README.md and NOTES.md, for agreement.tests to compare
// the server with. It shares no code with the server, and has to stay that way. Each edit returns
// the status that its route should.
import big
import json { Json }
import math { tau }

pub type Feet = Decimal(1)

pub data Boat is Json { name: Text, length: Feet, draft: Feet, chain: Feet }

pub data Changes is Json {
  name: Text? = none,
  length: Feet? = none,
  draft: Feet? = none,
  chain: Feet? = none,
}

pub data Anchor is Json { east: Feet, north: Feet }
pub data Figures is Json { tide_range: Feet, swing_clearance: Feet, keel_clearance: Feet }

pub data Ledge is Json { name: Text, depth: Feet, outline: List<Anchor> }
pub data Threat is Json { ledge: Int, gap: Feet, under_keel: Feet }

pub data Berth {
  anchor: Anchor,
  depth: Feet,
  owner: Text? = none,
  boat: Boat? = none,
  hauled: Boat? = none,
  held: Changes? = none,
  surveys: List<Anchor> = [],
}

pub data Model {
  figures: Figures,
  berths: Map<Int, Berth> = Map(),
  waivers: Map<(Int, Int), Feet> = Map(),
  ledges: Map<Int, Ledge> = Map(),
}

fn square(length: Feet) -> F64 { F64(length.units * length.units) }

fn radius(boat: Boat, water: Feet) -> Feet {
  reach = max(square(boat.chain) - square(water), 0.0).sqrt().ceil()
  Feet.units(reach.to_int() else panic("out of range")) + boat.length
}

// The square of `a * b + c * d`, which may be too large for any fixed size.
fn big_square(a: Int, b: Int, c: Int = 0, d: Int = 0) -> big.Integer {
  sum = big.Integer.from_int(a).mul_int(b).add(big.Integer.from_int(c).mul_int(d))
  sum.mul(sum)
}

// Whether some point of the line from a to b is less than `reach` from the origin. In tenths.
fn passes_within(a: (Int, Int), b: (Int, Int), reach: Int) -> Bool {
  (east, north) = (b.0 - a.0, b.1 - a.1)

  // The nearest point is `along` of these parts of the way from a.
  parts = max(east * east + north * north, 1)
  along = (-a.0 * east - a.1 * north).clamp(0, parts)
  apart = big_square(a.0, parts, along, east).add(big_square(a.1, parts, along, north))
  apart.compare(big_square(reach, parts)) < 0
}

pub fn distance_to_ledge(anchor: Anchor, outline: [Anchor]) -> Feet {
  corners = outline.map(at => ((at.east - anchor.east).units, (at.north - anchor.north).units))
  sides = List.filled_by(corners.size, i => (corners[i], corners[(i + 1) % corners.size]))

  // A line that winds around the anchor an odd number of times has it inside.
  var angle = 0.0
  for (a, b) in sides {
    angle += F64(a.0 * b.1 - a.1 * b.0).atan2(F64(a.0 * b.0 + a.1 * b.1))
  }

  if ((angle / tau).round().to_int() else panic("out of range")) % 2 != 0 { return 0 }

  // The largest circle that no side cuts into, found a bit at a time.
  var clear = 0
  for bit in reverse 0..22 {
    wider = clear + (1 << bit)
    if not sides.any(((a, b)) => passes_within(a, b, wider)) { clear = wider }
  }

  Feet.units(clear)
}

// At low water, and at high.
pub fn Model.radii(self, number: Int) -> (Feet, Feet)? {
  berth = try @berths.get(number)
  boat = try berth.boat
  (radius(boat, berth.depth), radius(boat, berth.depth + @figures.tide_range))
}

fn Model.gap(self, a: Int, b: Int) -> Feet? {
  both_radii = (try @radii(a)).0 + (try @radii(b)).0
  (from, to) = (@berths[a].anchor, @berths[b].anchor)
  apart = (square(from.east - to.east) + square(from.north - to.north)).sqrt().floor()
  Feet.units(apart.to_int() else panic("out of range")) - both_radii
}

pub fn Model.crowded_by(self, number: Int) -> List<Int> {
  @berths.keys().sorted().filter(other => {
    gap = @gap(number, other) else return false
    waived = @waivers.get((min(number, other), max(number, other)))
    other != number
      and gap < @figures.swing_clearance
      and not (waived is some(least) and gap >= least)
  })
}

pub fn Model.is_shallow(self, berth: Berth) -> Bool {
  berth.boat is some(boat) and berth.depth - boat.draft < @figures.keel_clearance
}

pub fn Model.is_short(self, berth: Berth) -> Bool {
  berth.boat is some(boat) and boat.chain < berth.depth + @figures.tide_range
}

pub fn Model.threats(self, number: Int) -> List<Threat> {
  berth = @berths[number]
  boat = berth.boat else return []
  @ledges.keys()
    .sorted()
    .map(ledge => Threat {
      ledge,
      gap: distance_to_ledge(berth.anchor, @ledges[ledge].outline) - radius(boat, berth.depth),
      under_keel: @ledges[ledge].depth - boat.draft,
    })
    .filter(
      near => near.gap < @figures.swing_clearance and near.under_keel < @figures.keel_clearance
    )
}

fn Model.fits_within(self, before: Model, number: Int) -> Bool {
  (some(was), some(now)) = (before.radii(number), @radii(number)) else return false
  now.0 <= was.0 and now.1 <= was.1
}

fn Model.change(edit self, make_edit: fn(edit Model)) {
  before = copy self
  make_edit(edit self)
  after = copy self
  @waivers.retain(((a, b), _) => after.fits_within(before, a) and after.fits_within(before, b))
}

// Charts the changed boat if nothing holds it. The offer has neighbors, and a clearance for them.
fn Model.try_changes(edit self, number: Int, changes: Changes, offer: (List<Int>, Feet)?) -> Bool? {
  was = copy @berths[number].boat
  boat = Boat {
    name: try (changes.name else was?.name),
    length: try (changes.length else was?.length),
    draft: try (changes.draft else was?.draft),
    chain: try (changes.chain else was?.chain),
  }

  var after = copy self
  after.change(model => model.berths[number].boat = boat)
  after.berths[number].hauled = none
  is_deeper = boat.draft > (was?.draft else 0)
  is_shorter = was is none or boat.chain < (was?.chain else 0)
  if (is_deeper and after.is_shallow(after.berths[number]))
      or (is_shorter and after.is_short(after.berths[number])) {
    return false
  }

  has_grown = not after.fits_within(self, number)
  if (has_grown or is_deeper) and not after.threats(number).is_empty() { return false }
  if has_grown {
    for other in after.crowded_by(number) {
      (neighbors, clearance) = offer else return false
      if not neighbors.has(other) or after.grant(number, other, clearance) != 200 { return false }
    }
  }

  self = after
  true
}

pub fn Model.propose(edit self, number: Int, changes: Changes) -> Int {
  var after = copy self
  is_accepted = after.try_changes(number, changes, none) else return 400
  Berth { boat, held, .. } = copy @berths[number]
  if held is some(waiting)
      and (not is_accepted or waiting.fields().any(field => changes.fields().has(field))) {
    if not waiting.differences(boat).all(field => changes.fields().has(field)) { return 409 }
    after.berths[number].held = none
  }

  if not is_accepted { after.berths[number].held = changes }
  self = after
  if is_accepted { 200 } else { 202 }
}

type Field = name | length | draft | chain

// The fields that it gives, and that aren't the same on this boat.
fn Changes.differences(self, boat: Boat?) -> List<Field> {
  @fields().filter(field => match field {
    :name => @name != boat?.name
    :length => @length != boat?.length
    :draft => @draft != boat?.draft
    :chain => @chain != boat?.chain
  })
}

// The fields that it gives.
fn Changes.fields(self) -> List<Field> {
  Field.all.filter(field => match field {
    :name => @name is not none
    :length => @length is not none
    :draft => @draft is not none
    :chain => @chain is not none
  })
}

pub fn Model.accept(edit self, number: Int, offer: (List<Int>, Feet)?) -> Int {
  held = copy @berths[number].held else return 404
  if @try_changes(number, held, offer) != true { return 409 }
  _ = @withdraw(number)
  200
}

pub fn Model.withdraw(edit self, number: Int) -> Int {
  if @berths[number].held.take() is none { 404 } else { 204 }
}

pub fn Model.take_off(edit self, number: Int) -> Int {
  if copy @berths[number].boat is some(boat) { @berths[number].hauled = boat }
  @change(model => model.berths[number].boat = none)
  @berths[number].held = none
  204
}

pub fn Model.launch(edit self, number: Int) -> Int {
  Boat { name, length, draft, chain } = copy @berths[number].hauled else return 409
  _ = @withdraw(number)
  @propose(number, Changes { name, length, draft, chain })
}

pub fn Model.survey(edit self, number: Int, anchor: Anchor) -> Int {
  @berths[number].anchor = anchor
  @berths[number].surveys.insert(0, anchor)
  201
}

pub fn Model.set_depth(edit self, number: Int, depth: Feet) -> Int {
  @change(model => model.berths[number].depth = depth)
  200
}

pub fn Model.set_owner(edit self, number: Int, owner: Text?) -> Int {
  edit berth = @berths[number]
  if owner != berth.owner { berth.held = none }
  berth.owner = owner
  200
}

pub fn Model.set_figures(edit self, figures: Figures) -> Int {
  @change(model => model.figures = figures)
  200
}

pub fn Model.add(edit self, number: Int, anchor: Anchor, depth: Feet) -> Int {
  if @berths.has(number) { return 409 }
  @berths[number] = Berth { anchor, depth }
  201
}

pub fn Model.remove(edit self, number: Int) -> Int {
  if @berths[number].boat is not none { return 409 }
  _ = @berths.swap_remove(number)
  204
}

pub fn Model.grant(edit self, a: Int, b: Int, clearance: Feet) -> Int {
  if not @berths.has(b) { return 404 }
  if clearance >= @figures.swing_clearance { return 409 }
  if not (a != b and @gap(a, b) is some(gap) and gap >= clearance) { return 409 }
  @waivers[(min(a, b), max(a, b))] = clearance
  200
}

pub fn Model.revoke(edit self, a: Int, b: Int) -> Int {
  if @waivers.swap_remove((min(a, b), max(a, b))) is none { 404 } else { 204 }
}

pub fn Model.chart_ledge(edit self, number: Int, ledge: Ledge) -> Int {
  if @ledges.get(number) is some(charted) and charted.name != ledge.name { return 409 }
  @ledges[number] = ledge
  200
}

pub fn Model.remove_ledge(edit self, number: Int) -> Int {
  if @ledges.swap_remove(number) is none { 404 } else { 204 }
}
