// Makes up a harbor for each tide, from a sea, a shore, a boat and something in the sky.
import random { Rng }
import ../rules/glass { Tint }
import ../rules/sketch { Sketch }
import ../vector { Vector }
import ./design { Design, Part, oval }

// The same number always brings the same glass, so a tide can be passed on to a friend.
pub fn tide(number: Int) -> Sketch {
  var rng = random.new(number)
  shore = match rng.below(3) {
    0 => lighthouse(edit rng)
    1 => cottage(edit rng)
    else => pines()
  }

  boat = if rng.chance(0.6) { sloop(edit rng) } else { tug(edit rng) }
  var parts =
    sea(edit rng) + drifted(shore, 8, edit rng) + drifted(boat, 14, edit rng) + sky(edit rng)
  if rng.chance(0.5) { parts = parts.map(part => part.mirrored()) }
  Design { title: "Tide {number}", parts, spot_count: 13, spare_count: 3 }.set_out(number).painted()
}

fn drifted(parts: [Part], most: Int, edit rng: Rng) -> List<Part> {
  drift = Vector { x: F64(rng.between(-most, most)), y: F64(rng.between(-most, most)) }
  parts.map(part => Part { ..part, corners: part.corners.map(corner => corner + drift) })
}

fn one_of(tints: [Tint], edit rng: Rng) -> Tint { tints[rng.below(tints.size)] }

// Each part of a design has a form of its own, so that no two pieces share a name.
fn sea(edit rng: Rng) -> List<Part> {
  current = oval(rng.between(-60, 60), rng.between(180, 196), rng.between(170, 240), 80)
  [
    Part("Sea", :thin, :blue, "slab", "-252,78 -110,68 60,82 252,72 175,192 0,252 -175,194"),
    Part("Current", :thin, one_of([:blue, :green], edit rng), "sliver", current),
  ]
}

fn sky(edit rng: Rng) -> List<Part> {
  // The sails could cut a smaller sun into slices that are all too thin for a spot.
  size = rng.between(140, 170)
  sun = oval(rng.between(40, 115), rng.between(-150, -110), size, size)
  cloud = oval(rng.between(-30, 10), rng.between(-195, -165), rng.between(150, 190), 78)
  [
    Part("Sun", :thin, :brown, "pebble", sun),
    Part("Cloud", :thin, one_of([:blue, :frosted], edit rng), "lozenge", cloud),
  ]
}

fn lighthouse(edit rng: Rng) -> List<Part> {
  stripe = one_of([:green, :brown, :blue], edit rng)
  rock = one_of([:green, :brown], edit rng)
  [
    Part("Rock", :thin, rock, "dome", "-236,124 -232,44 -160,16 -90,50 -62,130"),
    Part("Tower", :thick, :frosted, "post", "-184,-120 -130,-120 -108,62 -206,62"),
    Part("Lamp", :thin, :brown, "bead", "-184,-176 -130,-176 -131,-118 -183,-118"),
    Part("Stripe", :thick, stripe, "chip", "-194,-66 -120,-80 -114,-22 -201,-10"),
  ]
}

fn cottage(edit rng: Rng) -> List<Part> {
  walls = one_of([:blue, :brown], edit rng)
  roof = one_of([:blue, :brown], edit rng)
  [
    Part("Hill", :thick, :green, "dome", "-236,124 -248,36 -160,6 -84,44 -56,130"),
    Part("Cottage", :thin, walls, "block", "-212,-66 -104,-66 -102,32 -214,32"),
    Part("Roof", :thick, roof, "chip", "-158,-152 -78,-60 -238,-60"),
  ]
}

fn pines() -> List<Part> {
  [
    Part("Dune", :thin, :brown, "dome", "-236,124 -244,46 -160,22 -84,52 -56,130"),
    Part("Pine", :thick, :green, "spike", "-178,-185 -112,36 -246,36"),
    Part("Sapling", :thin, :green, "chip", "-118,-112 -56,44 -184,44"),
  ]
}

fn sloop(edit rng: Rng) -> List<Part> {
  masthead = rng.between(-195, -150)
  hull = one_of([:brown, :green], edit rng)
  jib = one_of([:blue, :green], edit rng)
  [
    Part("Hull", :thick, hull, "shard", "-40,56 216,46 162,138 8,140"),
    Part("Mainsail", :thick, :frosted, "wedge", "80,{masthead} 202,38 78,50"),
    Part("Jib", :thin, jib, "splinter", "72,{masthead + 35} 70,48 -34,42"),
  ]
}

fn tug(edit rng: Rng) -> List<Part> {
  hull = one_of([:blue, :green], edit rng)
  [
    Part("Hull", :thick, hull, "shard", "-36,46 120,42 226,16 172,136 -8,138"),
    Part("Cabin", :thick, :frosted, "tile", "66,-62 166,-66 172,34 62,46"),
    Part("Funnel", :thick, :brown, "stub", "0,-76 56,-82 62,46 4,48"),
  ]
}
