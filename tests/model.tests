// A slow model of tubes and sponges, and the tests that compare the library with it. The model
// follows the owner's words, and tries every cell at every point, on the canvas or off it.

import /src/grid { Grid }
import /src/paint { Dry, Primary, Tint, Wet }
import ./easel { Easel }
import ./generated { Mixture, Move, Sweep, small_easel }

// A finger's center passes the nearest cell at each step, and on a tie, the one further along.
fn Sweep.points(self) -> List<(Int, Int)> {
  (across, down) = (Int(@x1) - @x0, Int(@y1) - @y0)
  steps = max(across.abs(), down.abs())
  if steps == 0 { return [(Int(@x0), Int(@y0))] }

  List.filled_by(steps + 1, i => (@x0 + nearest(across * i, steps), @y0 + nearest(down * i, steps)))
}

fn nearest(n: Int, divisor: Int) -> Int { n.sign() * ((2 * n.abs() + divisor) / (2 * divisor)) }

// Returns each cell that's covered, in order, with its R - D and its R.
fn Sweep.covered(self, grid: Grid) -> List<(Int, Int, Int)> {
  r = Int(@radius).pow(2) + @radius + 1
  var cells = List<(Int, Int, Int)>()
  for (x, y) in @points() {
    for at in 0..Int(grid.width) * grid.height {
      d = (at % grid.width - x).pow(2) + (at / grid.width - y).pow(2)
      if d < r { cells.push((at, r - d, r)) }
    }
  }

  cells
}

fn Easel.wiped_by_model(self, sweeps: [Sweep]) -> Easel {
  var model = copy self
  for sweep in sweeps {
    for (at, _, _) in sweep.covered(@grid) { model.wet[at] = Wet {} }
  }

  Easel { ..model, pixels: model.shaded_afresh() }
}

fn Easel.drop_by_model(edit self, at: Int, offered: [Int]) {
  var drop = copy offered, cell = Primary.all.map(primary => @wet[at].amount(primary))
  var dry = Primary.all.map(primary => @dry[at].amount(primary)), surface = copy @dry[at].surface
  if [0, 1, 2].all(i => cell[i] + drop[i] > 0) {
    traces = [0, 1, 2].filter(i => cell[i] <= 80 and drop[i] <= 80)
    if traces.sorted_by(i => cell[i] + drop[i]) is [i, ..] {
      (dry[i], cell[i], drop[i]) = (dry[i] + cell[i], 0, 0)
    } else {
      for i in 0..3 { (dry[i], cell[i]) = (dry[i] + cell[i], 0) }
      Wet { red, yellow, blue } = @wet[at].over(surface)
      surface = Tint { red, yellow, blue }
    }
  }

  if dry.any(amount => amount > 4_294_967_295) { return }

  wet = [0, 1, 2].map(i => u16(max(cell[i], drop[i])))
  @wet[at] = Wet { red: wet[0], yellow: wet[1], blue: wet[2] }
  @dry[at] = Dry { red: u32(dry[0]), yellow: u32(dry[1]), blue: u32(dry[2]), surface }
}

fn Easel.squirted_by_model(self, tubes: [(Sweep, Mixture)]) -> Easel {
  var model = copy self
  for (sweep, mixture) in tubes {
    for (at, inside, r) in sweep.covered(@grid) {
      model.drop_by_model(
        at,
        Primary.all.map(primary => mixture.wet().amount(primary) * inside / r),
      )
    }
  }

  Easel { ..model, pixels: model.shaded_afresh() }
}

test "a wipe agrees with the model" (ground: Wet, crust: Dry, sweeps: List<Sweep>) {
  var easel = Easel(13, 10, ground: ground, crust: crust)
  before = copy easel
  _ = easel.wipe(sweeps.map(sweep => sweep.rub()))
  expect easel == before.wiped_by_model(sweeps)
}

test "a rope agrees with the model over every mixture, even where the dry layer is nearly full" {
  crust = each(Dry {}, Dry { red: u32.max_value() - 79, blue: u32.max_value() - 3000 })
  tube = Mixture { pair: each(0..3), first: each(0, 2, 4, 6), second: each(1, 3, 5, 7) }
  var easel = Easel(24, 8, crust: crust)
  easel.cover((x, y) => Mixture { pair: (x + 1) % 3, first: x / 3, second: y }.wet())
  sweep = Sweep { x0: 18, y0: 5, x1: -2, y1: 2, radius: 6 }
  expected = easel.squirted_by_model([(sweep, tube)])
  _ = easel.squirt([sweep.rope(tube)])
  expect easel == expected
}

type Craft = squirt(List<(Sweep, Mixture)>) | wipe(List<Sweep>) | smear(List<Move>)

test "tubes and sponges agree with the model, between any smears" (
  crust: Dry,
  crafts: List<Craft>,
) {
  var easel = small_easel(Wet {}, crust)
  for craft in crafts {
    before = copy easel
    match craft {
      :squirt(tubes) => {
        _ = easel.squirt(tubes.map(((sweep, mixture)) => sweep.rope(mixture)))
        expect easel == before.squirted_by_model(tubes)
      }
      :wipe(sweeps) => {
        _ = easel.wipe(sweeps.map(sweep => sweep.rub()))
        expect easel == before.wiped_by_model(sweeps)
      }
      :smear(moves) => _ = easel.smear(moves.map(m => m.stroke()))
    }
  }
}
