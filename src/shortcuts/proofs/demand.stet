// Why a choice takes no more room than the shortcuts that it was picked from: it has at most one of
// them from each edition.
part of demand

// What those of the shortcuts take that start before an edition.
spec fn Demand.stored_before(self, shortcuts: [Span], edition: Int) -> Int {
  claim 0 <= result <= @stored_by(shortcuts)

  shortcuts.sum(span => if span.from < edition { @share(span) } else { 0 })
}

// Dropping the shortcuts from an edition frees at least what any kept step from it takes.
pub proof fn dropping_frees(demand: Demand, shortcuts: [Span], from: Size, to: Size) {
  require is_kept(shortcuts, from, to)
  claim demand.stored_by(shortcuts.filter(span => span.from != from))
      + demand.share(Span { from, to })
    <= demand.stored_by(shortcuts)
}
