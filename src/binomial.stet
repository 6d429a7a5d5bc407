// The ways to choose k of n cells, written C(n, k).
import big { Nat }
import ./budget { Budget }
import ./wide { product, scaled }

// The rows of Pascal's triangle that some patches need. The others are left empty.
pub type Triangle { rows: List<List<Nat>> }

pub fn Triangle.new() -> Triangle { Triangle { rows: [] } }

// Fills in the rows for a patch of n cells, and for that patch without one of its cells. They only
// go as far as `most` truffles, since a whole row's memory grows as the square of n.
pub fn Triangle.prepare(edit self, n: Size, most: Size, edit budget: Budget) {
  require n >= 1

  @rows.grow_to(n + 1, [])
  for size in n - 1..=n {
    last = min(most, size)
    if last < @rows[size].size { continue }
    budget.spend(last * size.ceil_div(8))
    @rows[size] = row(size, last)
  }
}

pub fn Triangle.row(self, n: Size) -> [Nat] { @rows[n] }

// Returns C(n, k) for each k from 0 to `last`.
fn row(n: Size, last: Size) -> List<Nat> { continued(Nat.from_u64(1), n, 0, last) }

// A stretch of a row, in which each number is `factor` times one of `multiples`.
pub data Factored { factor: Nat, multiples: List<Nat> }

// Returns C(n, k) for each k from `low` to `high`. The numbers have up to n bits each, but the
// multiples only have about log n bits for each step from low to high.
pub fn factored(n: Size, low: Size, high: Size) -> Factored {
  require low <= high <= n

  // Going along the row only divides by low + 1 to high. So the first multiple needs no more of
  // any prime than high! / low! has, and the rest of C(n, low) is common to all.
  var common = Product {}, first = Product {}
  for prime in primes_to(n) {
    in_low = in_factorial(prime, low)
    exponent = in_factorial(prime, n) - in_low - in_factorial(prime, n - low)
    needed = min(exponent, in_factorial(prime, high) - in_low)
    for _ in 0..needed { first.multiply(u64(prime)) }
    for _ in needed..exponent { common.multiply(u64(prime)) }
  }

  Factored { factor: common.value(), multiples: continued(first.value(), n, low, high) }
}

// Starts from `first`, which stands for C(n, low), and keeps the row's proportions up to `high`.
fn continued(take first: Nat, n: Size, low: Size, high: Size) -> List<Nat> {
  var numbers: List<Nat> = [first]
  for k in low..high {
    numbers.push(scaled(numbers[k - low], Nat.from_u64(u64(n - k)), Nat.from_u64(u64(k + 1))))
  }

  numbers
}

// Returns how many times a prime divides n!, by Legendre's formula.
fn in_factorial(prime: Int, n: Size) -> Int {
  require prime >= 2

  var exponent = 0, multiples = n
  while multiples >= prime {
    decreases multiples

    multiples /= prime
    exponent += multiples
  }

  exponent
}

fn primes_to(n: Size) -> List<Int> {
  var is_composite = List.filled(n + 1, false), primes = List<Int>()
  for number in 2..=n {
    if is_composite[number] { continue }
    primes.push(number)
    for times in number..=n / number { is_composite[number * times] = true }
  }

  primes
}

// A product of many small numbers, which are gathered into full words first.
type Product { words: List<Nat> = [], word: u64 = 1 }

fn Product.multiply(edit self, factor: u64) {
  if @word.checked_mul(factor) is some(word) {
    @word = word
  } else {
    @words.push(Nat.from_u64(replace(edit @word, factor)))
  }
}

fn Product.value(self) -> Nat { product(@words).mul(Nat.from_u64(@word)) }
