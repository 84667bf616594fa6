import ./chapters { chapters }
import ./search { wander }
import ./story { Story }

// Offers a cousin a coat from the attic. If it has holes and that's the reason given, this returns
// whether the page advised a patch, and whether the player would get anywhere by patching it.
fn try_advice(family: Family, moves: [Move], id: CoatId, rank: Rank) -> (Bool, Bool)? {
  draft = Draft { kind: :attic, cousin: rank, from_attic: id }
  :refused(reason) = draft.forecast(family, Story.replay(family, moves).game) else return none
  if not reason.contains("holes") { return none }

  followed = Story.replay(family, moves + [Move.patch(id), Move.bring_down(id, rank)])
  (reason.contains("Patch it first"), followed.entries.size == moves.size + 2)
}

test "a patch is advised exactly when the coat could then be brought down" {
  set_time_limit(120s)
  var seen = Set<Bool>()
  for chapter in chapters {
    for seed in 0..20 {
      moves = wander(chapter.family, seed)
      for played in 0..moves.size {
        for id in Story.replay(chapter.family, moves[..played]).game.wardrobe.attic() {
          for rank in 0..5 {
            (is_advised, helps) =
              try_advice(chapter.family, moves[..played], id, rank) else continue
            expect is_advised == helps
            seen.add(helps)
          }
        }
      }
    }
  }

  expect seen.has(true) and seen.has(false)
}
