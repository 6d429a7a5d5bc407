import ../plan
import ../scent { Scent }
import ./clash { Swept }

// The board has one part, which is taken to be too tangled to narrow down.
fn is_confirmed(drawing: Str, change: fn(edit Clash)) -> Bool {
  clues = Clues.of(Board.parse(drawing, 0, Scent.square(1)))
  [region] = regions.split(clues) else panic("there's one part")
  var swept = Swept { piece: region.part, joins: [] }, budget = Budget.unlimited()
  plan.chain(region.part.patch_count(), edit swept.joins)
  noses = region.board_clues.map(clue => clues.list[clue].cell)
  var clash = Clash { noses, part: region.part, swept }
  change(edit clash)
  var suspect = Suspect { stage: :searching(Search.new(region.part)), clues, region }
  suspect.confirms(clash, edit budget)
}

const clashing = ". . . .\n. 1 5 .\n. . . ."

expect is_confirmed(clashing, (edit _clash) => {})
expect not is_confirmed(". . . .\n. 1 4 .\n. . . .", (edit _clash) => {})

test "a clash isn't confirmed if the engine's part isn't the board's" {
  slip = each(0..5)
  expect not is_confirmed(clashing, (edit clash) => {
    match slip {
      0 => clash.part.needs[0] += 1
      1 => clash.part.sizes[0] -= 1
      2 => clash.part.add_patch(9, 1, [0])
      3 => clash.noses.reverse()
      else => clash.noses[1].y += 1
    }
  })
}
