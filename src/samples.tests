// Helpers that the tests of several modules share.
import big { Nat }
import ./board { Board }
import ./clues { Clues }
import ./parts { Part }
import ./scent { Scent }

pub fn parts_in(drawing: Str) -> List<Part> {
  parts.split(Clues.of(Board.parse(drawing, 0, Scent.square(1))))
}

pub fn nats(numbers: [u64]) -> List<Nat> { numbers.map(number => Nat.from_u64(number)) }
