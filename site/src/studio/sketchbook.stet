// The sketches that were drawn by hand, from the easiest to the hardest.
import ../rules/sketch { Sketch }
import ./design { Design, Part, oval }

const designs = [first_boat]

pub const sketches: List<Sketch> = List.filled_by(designs.size, i => designs[i].painted(i))

const first_boat = Design {
  title: "First Boat",
  spot_count: 7,
  spare_count: 1,
  parts: [
    Part("Sea", :thin, :blue, "slab", "-238,92 -110,78 10,92 130,72 240,90 165,196 0,238 -160,200"),
    Part("Hull", :thick, :brown, "shard", "-178,28 0,40 180,18 108,140 -112,142"),
    Part("Mainsail", :thick, :frosted, "wedge", "-14,-250 80,-130 142,8 -12,26"),
    Part("Jib", :thin, :green, "wedge", "-26,-215 -28,22 -175,10"),
    Part("Sun", :thin, :brown, "pebble", oval(98, -128, 150, 142)),
  ],
}
