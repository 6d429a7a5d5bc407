// The ways to choose k of n cells, written C(n, k).
import big { Nat, power }
import ./counts { limbs_for }
import ./wide

// C(n, k), by Pascal's rule.
spec fn choose(n: Int, k: Int) -> Int {
  claim result >= 0

  if k < 0 { return 0 }
  if n <= 0 or k == 0 { Int(k == 0) } else { choose(n - 1, k - 1) + choose(n - 1, k) }
}

// Returns enough bits for C(n, k), for any k up to `most`.
pub inline fn bits_for(n: Size, most: Size) -> Int {
  claim every k in 0..=most { choose(n, k) < power(2, result) }

  proof counts.below_its_width(u64(n))
  prove every k in 0..=most { choose(n, k) <= power(2, min(n, most * u64(n).bit_width())) } by {
    at_most_all_subsets(n, k)
    at_most_all_sequences(n, k, u64(n).bit_width())
    big.power_of_two_is_monotonic(k * u64(n).bit_width(), most * u64(n).bit_width())
  }

  min(n, most * u64(n).bit_width()) + 1
}

proof fn at_most_all_subsets(n: Int, k: Int) {
  claim choose(n, k) <= power(2, n)

  if n > 0 {
    at_most_all_subsets(n - 1, k - 1)
    at_most_all_subsets(n - 1, k)
  }
}

proof fn at_most_all_sequences(n: Int, k: Int, bits: Int) {
  require 0 <= n <= power(2, bits), 0 <= k, 0 <= bits
  claim k == 0 or choose(n, k) <= n * power(2, (k - 1) * bits)
  claim choose(n, k) <= power(2, k * bits)

  if n > 0 and k > 0 {
    at_most_all_sequences(n - 1, k - 1, bits)
    at_most_all_sequences(n - 1, k, bits)
    big.exponents_add(2, bits, (k - 1) * bits)
  }
}

// Fills the row, which starts as zeros, with C(n, first), C(n, first + 1) and so on. Any that are
// past an end of Pascal's triangle stay 0.
pub fn fill_row(n: Size, first: Int, limbs: Size, edit row: [u64]) {
  if limbs == 1 and n < small_rows {
    for at in 0..row.size { row[at] = triangle[n].get(first + at) else 0 }
    return
  }

  var number = List<u64>.filled(limbs, 0)
  number[0] = 1
  for k in 0..min(n + 1, first + row.size / limbs) {
    if k > 0 { wide.rescale(edit number, u64(n - k + 1), u64(k)) }
    if k >= first { row.chunk(k - first, limbs).copy_from(number) }
  }
}

const small_rows = 25

const triangle: List<List<u64>> = List.filled_by(small_rows, n => {
  var row: List<u64> = [1]
  for k in 0..n { row.push(row[k] * u64(n - k) / u64(k + 1)) }
  row
})

// A place in a stretch of a row, where C(n, k) is `factor` times `multiple`. The numbers have up to
// n bits each, but the multiples only have about log n bits for each step of the stretch.
pub type Stretch {
  pub readonly factor: Product,
  pub readonly multiple: List<u64>,  // This has enough limbs for the whole stretch.
  n: Size,
  k: Size,
}

// Starts at C(n, low), and can step as far as C(n, high).
pub fn Stretch.of(n: Size, low: Size, high: Size) -> Stretch {
  require low <= high <= n

  // Going along the row only divides by low + 1 to high. So the first multiple needs no more of
  // any prime than high! / low! has, and the rest of C(n, low) is common to all.
  var common = Product.new(), first = Product.new()
  each_prime(if low == 0 { 0 } else { n }, prime => {
    in_low = in_factorial(prime, low)
    exponent = in_factorial(prime, n) - in_low - in_factorial(prime, n - low)
    if exponent == 0 { return }
    needed = if low == high { 0 } else { min(exponent, in_factorial(prime, high) - in_low) }
    for _ in 0..needed { first.multiply(u64(prime)) }
    for _ in needed..exponent { common.multiply(u64(prime)) }
  })

  start = first.value()
  var bits = start.bit_length()
  for k in low..high { bits += u64((n - k - 1) / (k + 1)).bit_width() }
  Stretch { factor: common, multiple: start.low_limbs(limbs_for(bits)), n, k: low }
}

pub fn Stretch.step(edit self) {
  wide.rescale(edit @multiple, u64(@n - @k), u64(@k + 1))
  @k += 1
}

// Returns how many times a prime divides n!, by Legendre's formula.
inline fn in_factorial(prime: Int, n: Size) -> Int {
  require prime >= 2

  var exponent = 0, multiples = n
  while multiples >= prime {
    decreases multiples

    multiples /= prime
    exponent += multiples
  }

  exponent
}

const sieved = 1 << 14
const small_primes: List<u16> = primes_to(sieved).map(prime => u16(prime))

inline fn each_prime(n: Size, visit: fn(Int)) {
  if n > sieved {
    for prime in primes_to(n) { visit(prime) }
  } else {
    for prime in small_primes[..small_primes.partition_point(prime => prime <= n)] { visit(prime) }
  }
}

fn primes_to(n: Size) -> List<Int> {
  var is_composite = List.filled(n + 1, false), primes = List<Int>()
  for number in 2..=n {
    if is_composite[number] { continue }
    primes.push(number)
    for times in number..=n / number { is_composite[number * times] = true }
  }

  primes
}

// A product of many small numbers. They're gathered into a word, words into a run of a few limbs,
// and the runs are multiplied at the end.
pub type Product { runs: List<Nat> = [], run: List<u64> = [], word: u64 = 1 }

const run_limbs = 32

pub fn Product.new() -> Product { Product {} }

pub fn Product.include(edit self, factor: [u64]) {
  if factor is [word] { @multiply(word) } else { @runs.push(Nat.from_limbs(factor)) }
}

inline fn Product.multiply(edit self, factor: u64) {
  if @word.mul_high(factor) != 0 { @flush() }
  @word *= factor
}

fn Product.flush(edit self) {
  if @run.is_empty() { @run.push(1) }
  wide.scale(edit @run, replace(edit @word, 1))
  if @run.size == run_limbs { @runs.push(Nat { limbs: @run.take() }) }
}

pub fn Product.value(self) -> Nat {
  var last: List<u64> = if @run.is_empty() { [1] } else { copy @run }
  wide.scale(edit last, @word)
  if @runs.is_empty() { Nat { limbs: last } } else { wide.product(@runs).mul(Nat { limbs: last }) }
}
