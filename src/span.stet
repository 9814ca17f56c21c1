// A stretch of final drives, which the search can rule out together.
import ./rules { falls_between, is_higher_ratio, ratios_fall }
import ./teeth { Pair }

// All the final drives whose ratios are from that of `slowest` down to that of `fastest`.
pub data Span { slowest: Pair, fastest: Pair }

pub fn Span.only(final_drive: Pair) -> Span { Span { slowest: final_drive, fastest: final_drive } }

pub spec fn covers(span: Span, final_drive: Pair) -> Bool {
  not is_higher_ratio(final_drive, span.slowest) and not is_higher_ratio(span.fastest, final_drive)
}

// The ends are within 1% of each other.
pub fn Span.is_narrow(self) -> Bool {
  100 * @slowest.driven * @fastest.driver <= 101 * @fastest.driven * @slowest.driver
}

// Cuts the final drives into stretches of `size`, and returns the one that has `place`.
pub fn Span.around(final_drives: [Pair], place: Size, size: Size) -> Span {
  proved require ratios_fall(final_drives), place < final_drives.size, size > 0
  claim covers(result, final_drives[place])

  first = place - place % size
  last = min(first + size, final_drives.size) - 1
  prove not is_higher_ratio(final_drives[place], final_drives[first]) by {
    if first < place { falls_between(final_drives, first, place) }
  }

  // The same holds at the other end.
  prove not is_higher_ratio(final_drives[last], final_drives[place]) by {
    // The ratios go on falling from here to the last.
    if place < last { falls_between(final_drives, place, last) }
  }

  Span { slowest: final_drives[first], fastest: final_drives[last] }
}
