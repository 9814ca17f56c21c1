// A stretch of final drives, which the search can rule out together.
import ./rules { is_higher_ratio }
import ./teeth { Pair }

// All the final drives whose ratios are from that of `slowest` down to that of `fastest`.
pub data Span { slowest: Pair, fastest: Pair }

pub fn Span.only(final_drive: Pair) -> Span { Span { slowest: final_drive, fastest: final_drive } }

pub spec fn covers(span: Span, final_drive: Pair) -> Bool {
  not is_higher_ratio(final_drive, span.slowest) and not is_higher_ratio(span.fastest, final_drive)
}
