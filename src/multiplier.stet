// Multiplies two lists of counts as polynomials, and can pause after any one product.
import ./budget { Budget }
import ./counts { Counts, limbs_for_sum }

pub type Multiplier { a: Counts, b: Counts, product: Counts, i: Int = 0, j: Int = 0 }
  // It has the products with the first i numbers of `a`, and the next one's with j of `b`.
  claim 0 <= @i <= @a.size() and 0 <= @j <= @b.size() and (@i < @a.size() or @j == 0)
  claim every k: Int { @product.value(k) == partial_coefficient(@a, @b, k, @i, @j) }

pub fn Multiplier.new(take a: Counts, take b: Counts) -> Multiplier {
  claim result.a == old a and result.b == old b

  limbs = limbs_for_sum(min(a.size(), b.size()), a.bits(), b.bits())
  Multiplier { product: Counts.zeros(a.size() + b.size() - 1, limbs), a, b }
}

pub fn Multiplier.run(edit self, edit budget: Budget) -> Counts {
  claim @a == old @a and @b == old @b
  claim if succeeds {
    every k: Int { result.value(k) == coefficient(@a, @b, k, @a.size()) }
  }

  budget.check_room(max(0, @a.size() - @i - 1) * @a.limbs * @b.words.size)
  while @i < @a.size() {
    invariant every k: Int { @product.value(k) == partial_coefficient(@a, @b, k, @i, @j) }

    while @j < @b.size() {
      budget.spend(@a.limbs * @b.limbs)
      @product.add_product_at(@i + @j, @a.at(@i), @b.at(@j))
      @j += 1
    }

    (@i, @j) = (@i + 1, 0)
  }

  @product
}

spec fn partial_coefficient(a: Counts, b: Counts, k: Int, i: Int, j: Int) -> Int {
  coefficient(a, b, k, i) + if i <= k < i + j { a.value(i) * b.value(k - i) } else { 0 }
}

// The ways to make a total of k from the two lists, using only the first few of `a`.
spec fn coefficient(a: Counts, b: Counts, k: Int, terms: Int) -> Int {
  if terms <= 0 { return 0 }
  coefficient(a, b, k, terms - 1) + a.value(terms - 1) * b.value(k - (terms - 1))
}
