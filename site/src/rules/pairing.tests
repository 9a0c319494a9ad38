import random { Rng }
import ./fixtures { triangle, wall }
import ./layout { Layout }

test "pieces are matched one to one, and only if their kind and name agree" {
  var before = triangle(), after = triangle()
  before.put(wall(0, 0, 20, 20))
  for (id, name, kind) in [
    (10, "Fence", piece.Kind.obstacle),
    (11, "Wall", :rack),
    (12, "Wall", :obstacle),
    (13, "Wall", :obstacle),
  ] {
    after.put(Piece { ..wall(id * 20, 0, 20, 20), id, name, kind })
  }

  expect after.matched_to(before).pieces.map(it => it.id) == [1, 2, 3, 10, 11, 12, 13]
  after.remove(13)
  expect after.matched_to(before).pieces.map(it => it.id) == [1, 2, 3, 10, 11, 9]
}

// There are few kinds, names and places, so that they're often shared. The ids from 0 to 2 stand
// for pieces that came over from Before, and the rest are drawn from `new_ids` up, in any order.
fn any_namesakes(edit rng: Rng, new_ids: Int) -> Layout {
  var floor = Layout(500, 300)
  for _ in 0..rng.below(10) {
    floor.put(Piece {
      ..wall(rng.below(3) * 50, rng.below(2) * 50, 20 + rng.below(30), 20),
      id: if rng.below(5) == 0 { rng.below(3) } else { new_ids + rng.below(50) },
      kind: if rng.below(6) == 0 { :rack } else { :obstacle },
      name: if rng.below(4) == 0 { "Bin" } else { "Drum" },
    }) catch _ {
      continue
    }
  }

  floor
}

// A slow model of pairing. Pieces that share an id are paired. Among the others of one kind and
// name, those with the same left and top edges are paired, and then the last two if just one is
// left in each layout. Each pair is an id in After, and one in Before.
fn pairs_by_hand(after: Layout, before: Layout) -> List<(Int, Int)> {
  var pairs = List<(Int, Int)>(), groups = Map<(Int, Text), (List<Piece>, List<Piece>)>()
  for it in after.pieces {
    if before.find(it.id) is not none {
      pairs.push((it.id, it.id))
    } else {
      groups.get_or_insert((Int(it.kind), it.name), ([], [])).0.push(it)
    }
  }

  for it in before.pieces {
    if after.find(it.id) is none {
      groups.get_or_insert((Int(it.kind), it.name), ([], [])).1.push(it)
    }
  }

  for _, (ours, theirs) in groups {
    var left = List<Piece>(), others = copy theirs
    for it in ours {
      if others.find_where(twin => twin.x == it.x and twin.y == it.y) is some(at) {
        pairs.push((it.id, others.remove(at).id))
      } else {
        left.push(it)
      }
    }

    if left is [one] and others is [twin] { pairs.push((one.id, twin.id)) }
  }

  pairs.sorted()
}

test "namesakes are paired by place, and then if one is left in each, in any order" (seed: u32) {
  var rng = random.new(seed)
  for _ in 0..10 {
    var before = any_namesakes(edit rng, 100), after = any_namesakes(edit rng, 200)
    wanted = pairs_by_hand(after, before)
    for _ in 0..3 {
      var found = List<(Int, Int)>()
      for i, it in after.matched_to(before).pieces {
        if before.find(it.id) is not none { found.push((after.pieces[i].id, it.id)) }
      }

      expect found.sorted() == wanted
      for it in copy before.pieces {
        if rng.below(2) == 0 { before.reorder(it.id, none) }
      }

      for it in copy after.pieces {
        if rng.below(2) == 0 { after.reorder(it.id, none) }
      }
    }
  }
}
