// Why the order of the pieces can't change which of them are paired.
part of layout

pub proof fn order_never_changes_a_pair(
  after: Layout,
  before: Layout,
  shuffled_after: Layout,
  shuffled_before: Layout,
) {
  require is_permutation(after.pieces, shuffled_after.pieces)
  require is_permutation(before.pieces, shuffled_before.pieces)
  claim every i, it in after.pieces {
    every j, same in shuffled_after.pieces {
      if it == same {
        after.matched_to(before).pieces[i].id
          == shuffled_after.matched_to(shuffled_before).pieces[j].id
      }
    }
  }

  pairing.order_is_ignored(
    after.pieces, before.pieces, shuffled_after.pieces, shuffled_before.pieces,
  )
}
