// Helpers that the tests of several modules share.
import big { Nat }
import ./board { Board }
import ./clues { Clues }
import ./parts { Part }
import ./regions { Region }
import ./scent { Scent }

pub fn regions_in(drawing: Str) -> List<Region> {
  regions.split(Clues.of(Board.parse(drawing, 0, Scent.square(1))))
}

pub fn parts_in(drawing: Str) -> List<Part> { regions_in(drawing).map(region => region.part) }

pub fn nats(numbers: [u64]) -> List<Nat> { numbers.map(number => Nat.from_u64(number)) }
