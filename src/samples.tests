// Helpers that the tests of several modules share.
import ./board { Board }
import ./clues { Clues }
import ./parts { Part }
import ./scent { Scent }

pub fn parts_in(drawing: Str) -> List<Part> {
  parts.split(Clues.of(Board.parse(drawing, 0, Scent.square(1))))
}
