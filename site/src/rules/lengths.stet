// Facts about lengths in the plane, for the proofs in moves.stet and secrets.stet. Lengths are
// squared, which keeps them whole numbers. Nothing here is built into the page.

pub spec fn squared_length(x: Int, y: Int) -> Int { x * x + y * y }

// Turning and scaling (x, y) by (a, b) is multiplying two complex numbers.
pub proof fn lengths_multiply(a: Int, b: Int, x: Int, y: Int) {
  claim squared_length(a * x - b * y, b * x + a * y) == squared_length(a, b) * squared_length(x, y)
}

pub proof fn products_keep_order(small: Int, large: Int, less: Int, more: Int) {
  require 0 <= small <= large and 0 <= less <= more
  claim small * less <= large * more
}

proof fn roots_keep_order(a: Int, b: Int) {
  require b >= 0 and a * a <= b * b
  claim a <= b
}

// Two steps, no longer than `first` and `second`, can't take you further than their sum.
pub proof fn triangle_inequality(a: Int, b: Int, first: Int, x: Int, y: Int, second: Int) {
  require first >= 0 and squared_length(a, b) <= first * first
  require second >= 0 and squared_length(x, y) <= second * second
  claim squared_length(a + x, b + y) <= (first + second) * (first + second)

  spec dot = a * x + b * y
  prove dot * dot <= squared_length(a, b) * squared_length(x, y)
  roots_keep_order(dot, first * second)
}

// Dividing by the complex number (a, b) undoes multiplying by it.
pub proof fn division_undoes(a: Int, b: Int, x: Int, y: Int, product_x: Int, product_y: Int) {
  require a != 0 or b != 0
  require product_x == a * x - b * y and product_y == b * x + a * y
  claim a * a + b * b > 0
  claim (a * product_x + b * product_y) / (a * a + b * b) == x
  claim (a * product_y - b * product_x) / (a * a + b * b) == y
}

// Nothing but zero is at right angles to two directions that aren't parallel.
pub proof fn only_zero_crosses_both(p: Int, q: Int, a: Int, b: Int, x: Int, y: Int) {
  require a * y != b * x and p * a + q * b == 0 and p * x + q * y == 0
  claim p == 0 and q == 0
}
