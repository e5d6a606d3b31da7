// A correction is small, so at each sample, to first order, a corrected reading is
//
//   a + lag × b + heat_fraction × (c + lag × d)
//
// where only c and d depend on heat_time. For temperature, a is what was measured, b is the rate of
// warming, and c and d are zero.

import /src/correction { Correction }
import /src/pairs { Match }

// The terms a, b, c and d of one reading, or of a difference between two.
pub type Terms = [F64; 4]

// Where a and b are among them.
pub const as_measured = 0
pub const per_lag = 1

// Returns what each of the four terms is multiplied by.
pub fn factors_of(correction: Correction) -> Terms {
  [1.0, correction.lag, correction.heat_fraction, correction.heat_fraction * correction.lag]
}

// Returns the terms of the difference at a match, given each sample's.
pub fn differences(at: Match, terms: fn(Size) -> Terms) -> Terms {
  (own, above, below) = (terms(at.sample), terms(at.above), terms(at.below))
  var found = [0.0; 4]
  for n in 0..4 { found[n] = at.difference_of(own[n], above[n], below[n]) }
  found
}

// For each two terms, the sum over all matches of the product of their differences. A sum of
// squared differences has each of these in it, times the factors of both terms.
pub type Products = [[F64; 4]; 4]

pub fn add_squares(edit products: Products, matches: [Match], terms: fn(Size) -> Terms) {
  for each in matches {
    found = differences(each, terms)
    add_product(edit products, found, found)
  }
}

pub fn add_product(edit products: Products, left: Terms, right: Terms) {
  for row in 0..4 {
    for column in 0..4 { products[row][column] += left[row] * right[column] }
  }
}

// Adds up the products, each times the factors of its two terms.
pub fn product(left: Terms, products: Products, right: Terms) -> F64 {
  var sum = 0.0
  for row in 0..4 {
    for column in 0..4 { sum += left[row] * products[row][column] * right[column] }
  }

  sum
}
