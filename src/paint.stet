// Amounts of wet and dry paint. The files in paint/ have the rules for what happens in one cell.

part paint/wheel, paint/drying, paint/pouring, paint/spot, paint/drop, proofs/paint

pub type Primary = red | yellow | blue

// The wet paint in one cell of the canvas, or on one spot of a finger. At least one of the three
// amounts has to be 0.
pub data Wet { red: u16 = 0, yellow: u16 = 0, blue: u16 = 0 }
  where red == 0 or yellow == 0 or blue == 0

// All the paint that has dried in one cell of the canvas.
pub data Dry {
  red: u32 = 0,
  yellow: u32 = 0,
  blue: u32 = 0,
  // How the cell looked when its older paint last dried. It's only for shading, and isn't more
  // paint. The amounts can't say that, since they add up every layer, and would come out brown.
  surface: Tint = Tint {},
}

// This isn't a Wet, because then each call from C would have to check the whole dry grid too.
pub data Tint { red: u16 = 0, yellow: u16 = 0, blue: u16 = 0 }

// One cell of the canvas.
pub spec data Cell { wet: Wet, dry: Dry }

// How much of each primary a call added or took. The game can make a canvas of any size, so these
// have 128 bits. In C, `low` is the whole amount unless the canvas has over four billion cells.
pub data Amounts { red: i128 = 0, yellow: i128 = 0, blue: i128 = 0 }

// Paint this thick hides what's under it.
export const opaque = 1024

pub fn Wet.amount(self, primary: Primary) -> Int {
  match primary {
    :red => @red
    :yellow => @yellow
    :blue => @blue
  }
}

pub fn Dry.amount(self, primary: Primary) -> Int {
  match primary {
    :red => @red
    :yellow => @yellow
    :blue => @blue
  }
}

spec fn Tint.amount(self, primary: Primary) -> Int {
  match primary {
    :red => @red
    :yellow => @yellow
    :blue => @blue
  }
}

pub spec fn Amounts.amount(self, primary: Primary) -> Int {
  match primary {
    :red => @red
    :yellow => @yellow
    :blue => @blue
  }
}

pub fn Amounts.is_mud(self) -> Bool { @red != 0 and @yellow != 0 and @blue != 0 }

pub inline fn Amounts.add(edit self, more: Wet) {
  @red += more.red
  @yellow += more.yellow
  @blue += more.blue
}

pub fn Amounts.plus(self, more: Amounts) -> Amounts {
  proved require every primary: Primary {
    i128.min_value() <= @amount(primary) + more.amount(primary) <= i128.max_value()
  }

  Amounts { red: @red + more.red, yellow: @yellow + more.yellow, blue: @blue + more.blue }
}

pub spec fn wet_total(cells: [Wet], primary: Primary) -> Int {
  cells.sum(cell => cell.amount(primary))
}

pub spec fn lacks(cells: [Wet], primary: Primary) -> Bool {
  every cell in cells { cell.amount(primary) == 0 }
}

pub spec fn dry_total(cells: [Dry], primary: Primary) -> Int {
  cells.sum(cell => cell.amount(primary))
}

pub fn Wet.thickness(self) -> Int { Int(@red) + @yellow + @blue }

fn Tint.thickness(self) -> Int { Int(@red) + @yellow + @blue }

spec fn would_be_mud(a: Wet, b: Wet) -> Bool {
  every primary: Primary { a.amount(primary) + b.amount(primary) > 0 }
}

fn clash(a: Wet, b: Wet) -> Bool {
  claim result == would_be_mud(a, b)

  a.clashes_with(b.red, b.yellow, b.blue)
}

// This paint and these amounts have all three primaries between them. A dab of spare paint holds
// more than a Wet can, so they're given one by one.
pub inline fn Wet.clashes_with(self, red: u32, yellow: u32, blue: u32) -> Bool {
  (@red | red) != 0 and (@yellow | yellow) != 0 and (@blue | blue) != 0
}
