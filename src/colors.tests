// Paints for the other tests to try.

import ./paint { Wet }

// Returns these amounts of red and yellow, of yellow and blue, and of blue and red.
pub fn pairs(first: u16, second: u16) -> [Wet; 3] {
  [
    Wet { red: first, yellow: second },
    Wet { yellow: first, blue: second },
    Wet { blue: first, red: second },
  ]
}

// Returns red, yellow, blue, orange, green and purple.
pub fn paints(amount: u16) -> List<Wet> { pairs(amount, 0)[..] + pairs(amount, amount)[..] }

// Returns each pair of primaries, in every two of these amounts.
pub fn mixtures(amounts: [u16]) -> List<Wet> {
  var all = List<Wet>()
  for first in amounts {
    for second in amounts { all.extend(pairs(first, second)) }
  }

  all
}
