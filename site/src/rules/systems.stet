// A diagram together with the names of its substances, and some well-known ones to start from.
import json { Json }
import ./diagram { Compound, Diagram, Flank, Shape, Side, Spot }
import ./formula { Analysis }
import ./units { MolarMass }

pub const max_name_length = 12

pub type Name = Text where not it.is_blank() and it.char_count() <= max_name_length

// The molar masses aren't a part of the diagram, so no amount can depend on them.
pub data System {
  name_a: Name,
  name_b: Name,
  diagram: Diagram,
  molar_mass_a: MolarMass? = none,
  molar_mass_b: MolarMass? = none,
} where name_a != name_b

pub System is Json

pub fn System.name(self, side: Side) -> Text {
  if side == :a { @name_a } else { @name_b }
}

pub fn System.molar_mass(self, side: Side) -> MolarMass? {
  if side == :a { @molar_mass_a } else { @molar_mass_b }
}

// This takes a compound and both molar masses.
pub fn System.analysis(self) -> Analysis? {
  :compound(compound) = @diagram.shape.middle else return none
  Analysis { share: compound.peak.share, mass_a: try @molar_mass_a, mass_b: try @molar_mass_b }
}

pub table Preset      | label: Str                | note: Str {
  lead_tin            | "Lead and tin"            | "Solder, the textbook case"
  silver_copper       | "Silver and copper"       | "Sterling silver and brazing alloy"
  aluminium_silicon   | "Aluminium and silicon"   | "A casting alloy, far to one side"
  bismuth_cadmium     | "Bismuth and cadmium"     | "Solids that hardly mix"
  diopside_anorthite  | "Diopside and anorthite"  | "A basalt magma in miniature"
  benzene_naphthalene | "Benzene and naphthalene" | "Freezing-point depression"
  plain               | "A and B"                 | "Round numbers and straight lines"
  plain_compound      | "A, B and a compound"     | "Two eutectics, with round numbers"
  magnesium_lead      | "Magnesium and lead"      | "A compound whose formula can be found"
}

// The melting points, eutectics and limits are the usual textbook figures, by mass. The bows are
// only chosen to look like the published curves.
pub fn Preset.system(self) -> System {
  match self {
    :lead_tin => build("Pb", "Sn", Shape {
      a: Flank {
        melts_at: 3275,
        limit: 1830,
        cold_limit: 100,
        liquidus_bow: 8,
        solidus_bow: 45,
        solvus_bow: 90,
      },
      b: Flank { melts_at: 2319, limit: 220, cold_limit: 0, liquidus_bow: -25, solvus_bow: 80 },
      middle: :eutectic(Spot { share: 6190, temperature: 1830 }),
      cold_temperature: 0,
      floor: 0,
      ceiling: 3600,
    })
    :silver_copper => build("Ag", "Cu", Shape {
      a: Flank { melts_at: 9618, limit: 880, cold_limit: 30, liquidus_bow: -25, solvus_bow: 85 },
      b: Flank {
        melts_at: 10_846,
        limit: 800,
        cold_limit: 10,
        liquidus_bow: 15,
        solidus_bow: 60,
        solvus_bow: 90,
      },
      middle: :eutectic(Spot { share: 2810, temperature: 7790 }),
      cold_temperature: 3000,
      floor: 3000,
      ceiling: 11_500,
    })
    :aluminium_silicon => build("Al", "Si", Shape {
      a: Flank { melts_at: 6603, limit: 165, cold_limit: 10, solvus_bow: 70 },
      b: Flank { melts_at: 14_140, limit: 0, cold_limit: 0, liquidus_bow: 40 },
      middle: :eutectic(Spot { share: 1260, temperature: 5770 }),
      cold_temperature: 3000,
      floor: 3000,
      ceiling: 15_000,
    })
    :bismuth_cadmium => build("Bi", "Cd", Shape {
      a: Flank { melts_at: 2714, limit: 0, cold_limit: 0, liquidus_bow: -10 },
      b: Flank { melts_at: 3211, limit: 0, cold_limit: 0, liquidus_bow: 30 },
      middle: :eutectic(Spot { share: 4000, temperature: 1460 }),
      cold_temperature: 500,
      floor: 500,
      ceiling: 3500,
    })
    :diopside_anorthite => build("Di", "An", Shape {
      a: Flank { melts_at: 13_920, limit: 0, cold_limit: 0, liquidus_bow: 25 },
      b: Flank { melts_at: 15_530, limit: 0, cold_limit: 0, liquidus_bow: 35 },
      middle: :eutectic(Spot { share: 4200, temperature: 12_740 }),
      cold_temperature: 11_500,
      floor: 11_500,
      ceiling: 16_000,
    })
    :benzene_naphthalene => build("C₆H₆", "C₁₀H₈", Shape {
      a: Flank { melts_at: 55, limit: 0, cold_limit: 0, liquidus_bow: 10 },
      b: Flank { melts_at: 802, limit: 0, cold_limit: 0, liquidus_bow: 15 },
      middle: :eutectic(Spot { share: 2000, temperature: -35 }),
      cold_temperature: -300,
      floor: -300,
      ceiling: 900,
    })
    :plain => build("A", "B", Shape {
      a: Flank { melts_at: 8000, limit: 2000, cold_limit: 400 },
      b: Flank { melts_at: 6000, limit: 1000, cold_limit: 200 },
      middle: :eutectic(Spot { share: 6000, temperature: 4000 }),
      cold_temperature: 0,
      floor: 0,
      ceiling: 10_000,
    })
    :plain_compound => build("A", "B", Shape {
      a: Flank { melts_at: 8000, limit: 1000, cold_limit: 200 },
      b: Flank { melts_at: 6000, limit: 500, cold_limit: 100 },
      middle: :compound(Compound {
        peak: Spot { share: 6000, temperature: 7000 },
        left: Spot { share: 4000, temperature: 5000 },
        right: Spot { share: 8000, temperature: 4000 },
      }),
      cold_temperature: 0,
      floor: 0,
      ceiling: 10_000,
    }).weighing(2000, 6000)
    :magnesium_lead => build("Mg", "Pb", Shape {
      a: Flank {
        melts_at: 6500,
        limit: 4170,
        cold_limit: 200,
        liquidus_bow: 45,
        solidus_bow: 10,
        solvus_bow: 75,
      },
      b: Flank { melts_at: 3275, limit: 70, cold_limit: 0, solvus_bow: 60 },
      middle: :compound(Compound {
        peak: Spot { share: 8100, temperature: 5500 },
        left: Spot { share: 6680, temperature: 4660 },
        right: Spot { share: 9780, temperature: 2490 },
        left_bow: 75,
        right_bow: 80,
      }),
      cold_temperature: 0,
      floor: 0,
      ceiling: 7000,
    }).weighing(2431, 20_720)
  }
}

fn build(name_a: Name, name_b: Name, shape: Shape) -> System {
  System { name_a, name_b, diagram: Diagram(shape) catch _ { panic("a preset is illegal") } }
}

fn System.weighing(self, molar_mass_a: MolarMass, molar_mass_b: MolarMass) -> System {
  System { ..self, molar_mass_a, molar_mass_b }
}
