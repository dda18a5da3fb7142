// A region is all the cases that take each column's value from a given set, as a row's cases do.
// Every check of a table comes down to one question: which parts of this region do those not cover?
import ./rules { Cell, Column, Table, is_case, matches }
import ./values { Values, accepted_by }

// The searches copy lists of regions, so the sides are shared.
pub data Region { sides: Frozen<List<Values>> }

pub spec fn holds(region: Region, case: [Int]) -> Bool {
  case.size == region.sides.size and every at in 0..case.size { region.sides[at].has(case[at]) }
}

pub spec fn is_in_any(regions: [Region], case: [Int]) -> Bool {
  any region in regions { holds(region, case) }
}

pub spec fn has_sides_of(region: Region, columns: [Column], cells: [Cell]) -> Bool {
  region.sides.size == cells.size == columns.size and every at in 0..cells.size {
    every value: Int {
      region.sides[at].has(value) == (columns[at].allows(value) and cells[at].accepts(value))
    }
  }
}

pub fn region_of(columns: [Column], cells: [Cell]) -> Region {
  require cells.size == columns.size
  claim has_sides_of(result, columns, cells)
  claim every case: List<Int> {
    holds(result, case) == (is_case(columns, case) and matches(cells, case))
  }

  var sides = List<Values>()
  for at, cell in cells {
    sides.push(accepted_by(columns[at], cell) else panic("a cell that accepts nothing is refused"))
  }

  Region { sides: Frozen.of(sides) }
}

pub fn Region.example(self) -> List<Int> {
  claim holds(self, result)

  @sides.map(side => side.example())
}

pub fn Region.overlaps(self, other: Region) -> Bool {
  require @sides.size == other.sides.size
  claim if not result {
    every case: List<Int> { not (holds(self, case) and holds(other, case)) }
  }

  for at, side in @sides {
    if not side.overlaps(other.sides[at]) { return false }
  }

  true
}

pub fn Region.shared_with(self, other: Region) -> Region? {
  claim every case: List<Int> {
    (result is some(both) and holds(both, case)) == (holds(self, case) and holds(other, case))
  }

  if not @overlaps(other) { return none }
  var sides = List<Values>()
  for at, side in @sides {
    invariant sides.size == at
    invariant every done in 0..at {
      every value: Int {
        sides[done].has(value) == (@sides[done].has(value) and other.sides[done].has(value))
      }
    }

    sides.push(try side.shared_with(other.sides[at]))
  }

  Region { sides: Frozen.of(sides) }
}

pub fn Region.with_side(self, at: Size, take side: Values) -> Region {
  require at < @sides.size
  claim result.sides.value == @sides.value.with_item_at(at, side)

  var sides = copy @sides.value
  sides[at] = side
  Region { sides: Frozen.of(sides) }
}

// Returns the first column in which this region reaches outside `other`.
fn Region.side_outside(self, other: Region) -> Size? {
  require @sides.size == other.sides.size
  claim if result is some(at) { at < @sides.size }
  claim if result is none {
    every case: List<Int> {
      if holds(self, case) { holds(other, case) }
    }
  }

  for at, side in @sides {
    if not side.is_within(other.sides[at]) { return at }
  }

  none
}

// Whether one of these regions is inside the other, or they differ in a single column.
pub fn Region.lines_up_with(self, other: Region) -> Bool {
  // Then mixing their values gives no new case.
  claim every case: List<Int> {
    if result
        and case.size == @sides.size
        and every at in 0..case.size { @sides[at].has(case[at]) or other.sides[at].has(case[at]) } {
      holds(self, case) or holds(other, case)
    }
  }

  at = @side_outside(other) else return true
  other_at = other.side_outside(self) else return true
  at == other_at and every later in at + 1..@sides.size {
    @sides[later].is_within(other.sides[later]) and other.sides[later].is_within(@sides[later])
  }
}

fn Region.count_sides_outside(self, other: Region) -> Size {
  var count = 0
  for at, side in @sides {
    if not side.is_within(other.sides[at]) { count += 1 }
  }

  count
}

// Cuts this region along one side of `cover`. No parts are left if it's wholly inside the cover.
fn Region.cut_by(self, cover: Region) -> List<Region> {
  claim every case: List<Int> {
    if is_in_any(result, case) { holds(self, case) }
  }

  claim every case: List<Int> {
    if holds(self, case) { holds(cover, case) or is_in_any(result, case) }
  }

  at = @side_outside(cover) else return []
  @sides[at].cut_by(cover.sides[at]).map(side => @with_side(at, side))
}

// Any of the covers would give a right answer. The one that needs the fewest cuts keeps the search
// small, and the middle one of those keeps it shallow if the rows are in order.
fn best_cover(region: Region, covers: [Region]) -> Size {
  require covers.size > 0
  claim result < covers.size

  var best = covers.size / 2, fewest = region.count_sides_outside(covers[best])
  for at, cover in covers {
    cuts = region.count_sides_outside(cover)
    if cuts < fewest { (best, fewest) = (at, cuts) }
  }

  best
}

// Returns the parts of a region that are in none of the covers, and stops once it has `limit`.
pub fn uncovered(region: Region, covers: [Region], limit: Size) -> List<Region> {
  claim every case: List<Int> {
    if is_in_any(result, case) { holds(region, case) and not is_in_any(covers, case) }
  }

  claim if result.size < limit {
    every case: List<Int> {
      if holds(region, case) { is_in_any(covers, case) or is_in_any(result, case) }
    }
  }

  nearby = covers.filter(cover => region.overlaps(cover))
  if nearby.is_empty() { return [region] }

  parts = region.cut_by(nearby[best_cover(region, nearby)])
  var found = List<Region>()
  for at, part in parts {
    invariant if found.size < limit {
      every case: List<Int> {
        if is_in_any(parts[..at], case) { is_in_any(nearby, case) or is_in_any(found, case) }
      }
    }

    if found.size >= limit { break }
    found.append(uncovered(part, nearby, limit - found.size))
  }

  found
}

// Returns a case in the region that's in none of the covers, or none if they cover all of it.
pub fn find_uncovered(region: Region, covers: [Region]) -> List<Int>? {
  claim if result is some(case) { holds(region, case) and not is_in_any(covers, case) }
  claim if result is none {
    every case: List<Int> {
      if holds(region, case) { is_in_any(covers, case) }
    }
  }

  parts = uncovered(region, covers, 1)
  (try parts.first()).example()
}

pub fn is_covered(region: Region, covers: [Region]) -> Bool {
  find_uncovered(region, covers) is none
}

pub spec fn are_regions_of(regions: [Region], table: Table) -> Bool {
  regions.size == table.rows.size and every at in 0..regions.size {
    has_sides_of(regions[at], table.columns, table.rows[at].cells) and every case: List<Int> {
      holds(regions[at], case)
        == (is_case(table.columns, case) and matches(table.rows[at].cells, case))
    }
  }
}

// Returns the cases of each row.
pub fn row_regions(table: Table) -> List<Region> {
  claim are_regions_of(result, table)

  table.rows.map(row => region_of(table.columns, row.cells))
}
