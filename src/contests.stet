// Chooses declarations that can all be deleted at once. Two that can each go alone may not be able
// to go together, since one may be what the other falls back on.

// `agrees` says that the declaration gives the value that the winner does.
pub data Entrant { declaration: Size, agrees: Bool }

// The declarations that could set one property of one feature at one zoom, with the winner first.
pub type Contest = List<Entrant>

// The best entrant that's left gives the winner's value.
pub spec fn is_unchanged(contest: [Entrant], deleted: [Bool]) -> Bool {
  any place, entrant in contest {
    entrant.agrees
      and deleted.get(entrant.declaration) == false
      and every better in 0..place { deleted.get(contest[better].declaration) == true }
  }
}

spec fn are_unchanged(contests: [Contest], deleted: [Bool]) -> Bool {
  every contest in contests { is_unchanged(contest, deleted) }
}

// Every entrant is one of `count` declarations, and the first is a winner.
pub spec fn is_well_formed(contest: [Entrant], count: Int) -> Bool {
  contest.size > 0
    and contest[0].agrees
    and every entrant in contest { entrant.declaration < count }
}

// Returns whether to delete each declaration. That's all the candidates if they can go together.
// Otherwise they're tried in order, until no more can go.
pub fn choose_deletions(contests: [Contest], candidates: [Bool]) -> List<Bool> {
  proved require every contest in contests { is_well_formed(contest, candidates.size) }
  claim result.size == candidates.size and are_unchanged(contests, result)
  claim every index, is_deleted in result {
    if is_deleted { candidates[index] }
  }

  claim if are_unchanged(contests, candidates) { result == candidates }
  claim terminates

  if changes_nothing(contests, candidates) { return candidates }

  // Deleting one can uncover a value that another agrees with, so it may take several rounds.
  var deleted = List.filled(candidates.size, false), is_growing = true
  while is_growing {
    decreases deleted.count(is_deleted => not is_deleted) + Int(is_growing)

    spec left = deleted.count(is_deleted => not is_deleted)
    is_growing = false
    for index, is_candidate in candidates {
      invariant deleted.size == candidates.size and are_unchanged(contests, deleted)
      invariant deleted.count(is_deleted => not is_deleted) + Int(is_growing) <= left

      if not is_candidate or deleted[index] { continue }
      deleted[index] = true
      if changes_nothing(contests, deleted) { is_growing = true } else { deleted[index] = false }
    }
  }

  deleted
}

fn changes_nothing(contests: [Contest], deleted: [Bool]) -> Bool {
  proved require every contest in contests { is_well_formed(contest, deleted.size) }
  claim result == are_unchanged(contests, deleted)

  contests.all(
    contest => contest.first_where(entrant => not deleted[entrant.declaration])?.agrees else false
  )
}
