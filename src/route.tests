import random
import ./shapes { Shape }
import ./files { Files }
import ./game { Game }
import ./puzzle { Puzzle }
import ./search
import ./solver
import ./storm { Storm }

fn stops(route: Route, owners: [u32], stride: Size) -> List<u32> {
  var found = List<u32>(), from = Stop {}
  for done in 0..=route.moves by stride {
    moves = min(stride, route.moves - done)
    to = route.after(from, moves)
    stretch = route.stretch(owners, from, to, 0)
    found.truncate(done)
    found.extend(stretch.blocks[from.offset..=from.offset + moves])
    from = to
  }

  found
}

fn is_the_solvers(owners: [u32], stride: Size) -> Bool {
  layout = Puzzle { files: Files([owners.size - 1]), owners }.layout()
  var game = Game(layout, Storm(0, random.new(0))), expected: List<u32> = [u32(layout.free_block())]
  solver.solve(edit game, attempt => expected.push(u32(attempt.from)))
  route = Route.of(owners)
  stops(route, owners, stride) == expected
    and stops(Route.plainly(owners), owners, stride) == expected
    and route.moves == game.par
    and route.par == game.par
    and route.untouched == owners.size - Set.of(expected).size
}

test "on every disk of up to 7 blocks, the route is the solver's, and as short as can be" {
  for links, fewest in search.fewest_moves(each(1..=7)) {
    owners = List.filled_by(links.size, block => u32(links.find(u32(block)) else panic("no piece")))
    expect is_the_solvers(owners, 2) and Route.of(owners).moves == fewest
  }
}

test "on a disk of any shape, the route is the solver's" (shape: Shape, seed: u64, stride: u8) {
  expect is_the_solvers(shapes.disk_of(shape, 1 + Int(seed % 3000), seed), Int(stride) + 1)
}

test "the route is the solver's when several cores share the survey" {
  expect is_the_solvers(shapes.disk_of(each(Shape.all), 400_001, 1), 5000)
}

test "a piece that's in two blocks is noticed among many cycles that have no landmark" {
  var owners =
    shapes.disk_of(each(Shape.sorted, Shape.short_cycles, Shape.few_landmarks), 40_000, 1)
  owners[each(0, 20_000, 39_999)] = owners[777]
  expect Route.of(owners) fails Tangled {}
}

test "a piece that's in two blocks is always noticed" (shape: Shape, seed: u64) {
  var rng = random.new(seed), owners = shapes.disk_of(shape, 2 + Int(seed % 3000), seed)
  block = rng.below(owners.size)
  owners[block] = owners[(block + 1 + rng.below(owners.size - 1)) % owners.size]
  expect Route.of(owners) fails Tangled {}
}

test "of all the ways to fill up to 5 blocks, just the layouts have a route" {
  size = each(1..=5)
  for code in 0..size.pow(size) {
    owners = List.filled_by(size, block => u32(code / size.pow(block) % size))
    has_route = (Route.of(owners).moves >= 0) catch _ { false }
    expect has_route == (Set.of(owners).size == size)
  }
}

// Goes around the free block's cycle, and then the cycles with these roots.
fn par_by(owners: [u32], roots: [u32]) -> Size {
  var ring = Ring(owners)
  ring.restart(u32(owners.size - 1))
  ring.walk_to(ring.root)
  var draft = Draft(owners, ring, 0)
  for root in roots {
    ring.restart(root)
    ring.walk_to(root)
    draft.add(ring)
  }

  draft.finish(count_misplaced(owners)).par
}

test "a route can't leave a cycle out, or go around one twice" {
  owners: [u32; 5] = [1, 0, 3, 2, 4]
  expect par_by(owners, [0, 2]) == 6
  expect par_by(owners, [0]) fails Tangled {}
  expect par_by(owners, [0, each(0, 1, 4)]) fails Tangled {}
}
