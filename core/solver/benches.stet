// Counts the tied points that haven't chosen a group yet, and shifts them to make room for others.
//
// Points are of one kind if the same groups are open to them, in the same order. A kind has a bench
// in each of those groups. Only the number on each bench matters, so equal points cost little.

import ../limits { Room }

pub type Benches {
  sizes: List<Int>,
  rooms: List<Room>,
  kinds: Map<List<Size>, Kind> = Map(),
  benches: List<Bench> = [],

  // The ways to shift a point from each group to each other. One whose bench is empty stays in its
  // list until it comes to the end.
  shifts: List<Map<Size, List<Shift>>>,
}

// The benches that a kind's points may still get, in the order that they prefer them.
data Kind { start: Size, end: Size }

data Bench { kind: Size, group: Size, count: Size = 0 }

// From one bench to another of the same kind.
data Shift { from: Size, to: Size }

pub fn Benches.new(sizes: [Int], rooms: [Room]) -> Benches {
  Benches { sizes, rooms, shifts: List.filled(sizes.size, Map<Size, List<Shift>>()) }
}

// Returns none if there's only one group, and so nothing to choose.
pub fn Benches.kind_for(edit self, groups: List<Size>) -> Size? {
  if groups.size == 1 { return none }
  if @kinds.position(groups) is some(known) { return known }

  kind = @kinds.size
  @kinds[groups] = Kind { start: @benches.size, end: @benches.size + groups.size }
  for group in groups { @benches.push(Bench { kind, group }) }
  kind
}

// Records a point that's already counted in its group's size.
pub fn Benches.add(edit self, kind: Size, group: Size) {
  rank = @kinds.key_at(kind).find(group) else panic("a point's own group is open to it")
  @sit(@kinds.value_at(kind).start + rank)
}

// Returns the best group that a point of this kind can still get, and keeps it there from now on.
pub fn Benches.take_best(edit self, kind: Size) -> Size {
  loop {
    best = @kinds.value_at(kind).start
    if @benches[best].count > 0 or @make_room(best) {
      @benches[best].count -= 1
      return @benches[best].group
    }

    @kinds.value_at(kind).start += 1
  }
}

fn Benches.sit(edit self, bench: Size) {
  Bench { kind, group, count } = @benches[bench]
  @benches[bench].count += 1
  if count > 0 { return }
  Kind { start, end } = @kinds.value_at(kind)
  for to in start..end {
    if to == bench { continue }
    @shifts[group].get_or_insert(@benches[to].group, []).push(Shift { from: bench, to })
  }
}

fn Benches.apply(edit self, shift: Shift) {
  @benches[shift.from].count -= 1
  @sizes[@benches[shift.from].group] -= 1
  @sizes[@benches[shift.to].group] += 1
  @sit(shift.to)
}

// How a search came to a group. With no shift, the one before it grows, and this one shrinks.
data Step { previous: Size, shift: Shift? }

// Tries to bring a point to this bench from another of its kind, by passing others along to fill
// the seat that it leaves. The search is breadth-first.
fn Benches.make_room(edit self, bench: Size) -> Bool {
  Bench { kind, group: start, .. } = @benches[bench]
  var sources = List<Size?>.filled(@sizes.size, none)
  for other in bench + 1..@kinds.value_at(kind).end {
    if @benches[other].count > 0 { sources[@benches[other].group] = other }
  }

  var steps = Map<Size, Step>(), searched = 0, has_resized = false
  steps[start] = Step { previous: start, shift: none }
  while searched < steps.size {
    group = steps.key_at(searched)
    searched += 1
    if sources[group] is some(source) {
      @follow(steps, group)
      @apply(Shift { from: source, to: bench })
      return true
    }

    for to, edit shifts in @shifts[group] {
      while shifts.last() is some(shift) and @benches[shift.from].count == 0 { _ = shifts.pop() }
      if shifts.last() is some(shift) and not steps.has(to) {
        steps[to] = Step { previous: group, shift }
      }
    }

    if has_resized or @sizes[group] == @rooms[group].max_size { continue }
    has_resized = true
    for to, size in @sizes {
      if size > @rooms[to].min_size and not steps.has(to) {
        steps[to] = Step { previous: group, shift: none }
      }
    }
  }

  false
}

fn Benches.follow(edit self, steps: Map<Size, Step>, end: Size) {
  var group = end
  while steps[group].previous != group {
    if steps[group].shift is some(shift) { @apply(shift) }
    group = steps[group].previous
  }
}
