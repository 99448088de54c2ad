// What each diagram is called on the list of the coach's own.
import ./diagram { Side }
import ./systems { System }
import ./units { brief, share_text, temperature_text }
import ./wording { spot_text }

// A title for each diagram, in order.
pub fn titles(systems: [System]) -> List<Text> {
  claim result.size == systems.size

  // No two read alike.
  claim every later in 0..result.size {
    every earlier in 0..later { result[earlier] != result[later] }
  }

  described = systems.map(describe)
  var given = List<Text>()
  for description in described {
    // Only odd names get a count, such as "A and B" with "C", beside "A" with "B and C".
    wording = description.among(described)
    var title = copy wording, count = 1
    while given.has(title) {
      count += 1
      title = "{wording} ({count})"
    }

    given.push(title)
  }

  given
}

// Between them, these give all of a diagram's numbers. The most telling details come first.
data Description { heading: Text, details: List<Text> }

// The heading, and each detail that tells it from some that it would still be mistaken for.
fn Description.among(self, all: [Description]) -> Text {
  var parts: List<Text> = [@heading]
  var alike = all.filter(other => other.heading == @heading)
  for i, detail in @details {
    if alike.all(other => other.details[i] == detail) { continue }
    parts.push(detail)
    alike.retain(other => other.details[i] == detail)
  }

  parts.join("; ")
}

fn describe(system: System) -> Description {
  shape = system.diagram.shape

  // A browser shows a run of spaces as one.
  names = "{system.name_a} and {system.name_b}".words().list().join(" ")
  eutectics = shape.eutectics().map(eutectic => spot_text(shape.eutectic(eutectic)))
  bends = shape.slopes().map(slope => shape.liquidus_bow(slope))
    + [shape.a.solidus_bow, shape.b.solidus_bow, shape.a.solvus_bow, shape.b.solvus_bow]
  Description {
    heading: "{names}: {eutectics.join(" and ")}",
    details: [
      "melting points {both(side => temperature_text(shape.flank(side).melts_at))}",
      if shape.middle is :compound(compound) {
        "compound {spot_text(compound.peak)}"
      } else {
        "no compound"
      },
      "molar masses {both(side => system.molar_mass(side).map(mass => brief(mass)) else "none")}",
      "limits {both(side => share_text(shape.limit(side.slope())))}",
      "cold limits {both(side => share_text(side.depth(shape.flank(side).cold_limit)))} at {temperature_text(shape.cold_temperature)}",
      "axis {temperature_text(shape.floor)} to {temperature_text(shape.ceiling)}",
      if bends.all(bow => bow == 0) {
        "straight lines"
      } else {
        "bends {bends.map(bow => brief(100 * bow)).join(", ")}"
      },
    ],
  }
}

fn both(text_of: fn(Side) -> Text) -> Text { "{text_of(:a)} and {text_of(:b)}" }
