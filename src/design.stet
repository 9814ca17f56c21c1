// A choice of tooth counts.
import ./teeth { Pair }

pub data Design {
  final_drive: Pair,
  pairs: List<Pair>,  // from first gear to top
}
