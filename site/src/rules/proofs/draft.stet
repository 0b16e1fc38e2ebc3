// Why a change leaves all the earlier ones as they were, and where Undo goes with no history.
part of draft

spec fn have_same_past(a: Draft, b: Draft) -> Bool {
  not is_full(a) and not is_full(b) and identical(recorded(a), recorded(b))
}

proof fn keeps_the_past(later: Draft, earlier: Draft) {
  require identical(later.history, recorded(earlier).history)
  claim is_one_change_after(later, earlier)

  if not is_full(earlier) {
    prove every count: Size { undoes_alike(undone(later), earlier, count) } by {
      same_past_undoes_alike(undone(later), earlier, count)
    }
  }
}

proof fn same_past_undoes_alike(a: Draft, b: Draft, count: Size) {
  require have_same_past(a, b)
  claim undoes_alike(a, b, count)

  if count > 0 { same_past_undoes_alike(undone(a), undone(b), count - 1) }
}

proof fn undos_retrace_the_changes(draft: Draft, count: Size) {
  require not draft.history.can_undo()
  claim after_undos(draft, count).packet
    == draft.packet.after_changes(max(draft.packet.change_count() - count, 0))

  if count > 0 { undos_retrace_the_changes(undone(draft), count - 1) }
}
