// The compositions whose cooling curves are kept on show, to compare with the sample's.
import ../rules/units { Share }

const most_kept = 4

// A curve keeps its `color` for as long as it's on show.
pub data Kept { key overall: Share, color: Int }

pub var kept = List<Kept>()

pub fn can_keep(overall: Share) -> Bool {
  @kept.size < most_kept and not @kept.any(curve => curve.overall == overall)
}

pub fn keep(overall: Share) {
  if not can_keep(overall) { return }
  var color = 0
  while @kept.any(curve => curve.color == color) { color += 1 }
  @kept.push(Kept { overall, color })
}

pub fn forget(overall: Share) { @kept.retain(curve => curve.overall != overall) }
