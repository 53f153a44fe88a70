// Keeps the last count of a run's marked pages. A run can have millions of entries, and the view
// asks several times for each key.
import snapshot { Snapshot }
import translation/marks { MarkedPages }
import translation/rules { is_row, tells_marks }
import translation/span { Span }
import ./inspector_rules { is_fresh }

internal data CountedRow { row: Span, marked: MarkedPages? }

internal type MarkCache { pub readonly last: CountedRow? = none }

internal fn MarkCache.new() -> MarkCache { MarkCache {} }

internal fn MarkCache.partly_marked(edit self, snapshot: Snapshot, row: Span) -> MarkedPages? {
  claim if is_fresh(old self, snapshot) and is_row(row, snapshot) {
    is_fresh(self, snapshot) and tells_marks(result, row, snapshot)
  }

  if @last is some(counted) and counted.row == row { return counted.marked }
  marked = marks.partly_marked(snapshot, row)
  @last = CountedRow { row, marked }
  marked
}
