// The sketches that were drawn by hand, from the easiest to the hardest.
import ../rules/sketch { Sketch }
import ./design { Design, Part, oval }
import ./tides { tide }

const designs = [first_boat, lighthouse, trawler, net_lofts, gull, harbor]

// These are worked out as the page is built, so that the sketchbook opens at once.
const still_lifes = List.filled_by(designs.size, i => designs[i].set_out(i))

pub const drawn_count = designs.size

// The pages after the hand-drawn ones are the tides.
pub const tide_count = 365

pub type TideNumber = Int where 1 <= it <= tide_count, "Choose a tide from 1 to 365."
pub type PageNumber = Int where 0 <= it < designs.size + tide_count

pub fn sketch_on(page: PageNumber) -> Sketch {
  if tide_on(page) is some(number) { tide(number) } else { still_lifes[page].painted() }
}

pub fn tide_on(page: PageNumber) -> TideNumber? { TideNumber.of(page - designs.size + 1) }
pub fn page_of_tide(number: TideNumber) -> PageNumber { designs.size + number - 1 }
pub fn page_after(page: PageNumber) -> PageNumber { PageNumber.of(page + 1) else 0 }

const first_boat = Design {
  title: "First Boat",
  spot_count: 7,
  spare_count: 1,
  parts: [
    Part("Sea", :thin, :blue, "slab", "-238,92 -110,78 10,92 130,72 240,90 165,196 0,238 -160,200"),
    Part("Hull", :thick, :brown, "shard", "-178,28 0,40 180,18 108,140 -112,142"),
    Part("Mainsail", :thick, :frosted, "wedge", "-14,-250 80,-130 142,8 -12,26"),
    Part("Jib", :thin, :green, "wedge", "-26,-215 -28,22 -175,10"),
    Part("Sun", :thin, :brown, "pebble", oval(98, -128, 150, 142)),
  ],
}

const lighthouse = Design {
  title: "The Lighthouse",
  spot_count: 10,
  spare_count: 1,
  parts: [
    Part(
      "Sea",
      :thin,
      :blue,
      "slab",
      "-245,100 -120,92 0,108 120,90 242,98 160,202 0,245 -160,205",
    ),
    Part("Rock", :thick, :green, "dome", "-175,160 -130,60 -30,30 80,66 135,165"),
    Part("Tower", :thick, :frosted, "post", "-62,-140 8,-140 38,88 -92,88"),
    Part("Stripe", :thick, :brown, "chip", "-78,-56 20,-76 30,-14 -86,6"),
    Part("Lamp", :thin, :brown, "bead", oval(-27, -163, 76, 66)),
    Part("Roof", :thick, :blue, "wedge", "-27,-268 40,-186 -94,-186"),
    Part("Beam", :thin, :brown, "wedge", "-14,-168 180,-196 252,-72"),
    Part("Cloud", :thin, :blue, "pebble", "-258,-30 -222,-82 -165,-108 -122,-78 -100,-32"),
  ],
}

const trawler = Design {
  title: "The Trawler",
  spot_count: 11,
  spare_count: 2,
  parts: [
    Part("Sea", :thin, :blue, "slab", "-254,80 -130,68 20,100 100,170 20,250 -150,212"),
    Part("Swell", :thin, :green, "slab", "-80,160 60,92 170,68 254,78 178,192 30,250"),
    Part("Hull", :thick, :blue, "shard", "-195,24 30,24 212,-26 140,128 -165,130"),
    Part("Cabin", :thick, :frosted, "block", "-36,-98 104,-104 112,12 -40,30"),
    Part("Porthole", :thin, :blue, "bead", oval(26, -44, 60, 58)),
    Part("Funnel", :thick, :brown, "post", "-120,-105 -58,-112 -46,28 -116,30"),
    Part("Puff", :thick, :frosted, "bead", oval(-108, -156, 92, 72)),
    Part("Smoke", :thin, :frosted, "pebble", oval(-30, -204, 170, 86)),
    Part("Sun", :thin, :brown, "pebble", oval(136, -124, 150, 144)),
  ],
}

const net_lofts = Design {
  title: "Net Lofts",
  spot_count: 12,
  spare_count: 2,
  parts: [
    Part("Water", :thick, :blue, "slab", "-222,140 0,134 222,138 130,228 0,256 -130,226"),
    Part("Quay", :thin, :brown, "bar", "-252,88 0,90 252,84 205,170 0,176 -205,172"),
    Part("Loft", :thin, :blue, "block", "-208,-22 -54,-22 -52,90 -210,92"),
    Part("Loft roof", :thick, :brown, "wedge", "-135,-128 -28,-14 -242,-14"),
    Part("Inn", :thick, :frosted, "block", "-100,-105 72,-105 74,88 -102,90"),
    Part("Inn roof", :thick, :blue, "wedge", "-14,-232 106,-98 -134,-98"),
    Part("Door", :thick, :green, "chip", "-42,0 14,0 16,90 -44,90"),
    Part("Shed", :thin, :green, "block", "28,-4 208,-4 210,86 26,88"),
    Part("Thatch", :thin, :brown, "dome", "64,-80 178,-80 240,4 8,4"),
  ],
}

const gull = Design {
  title: "Gull on a Piling",
  spot_count: 12,
  spare_count: 3,
  parts: [
    Part("Sun", :thin, :brown, "slab", oval(84, -126, 210, 200)),
    Part("Gull", :thick, :frosted, "shard", "-135,-110 -20,-95 180,-15 60,42 -50,44 -128,-10"),
    Part("Head", :thin, :frosted, "pebble", oval(-105, -132, 108, 102)),
    Part("Beak", :thick, :brown, "wedge", "-248,-104 -146,-156 -142,-96"),
    Part("Wing", :thick, :blue, "sliver", "-66,-66 40,-88 244,-42 80,6 -24,-4"),
    Part("Piling", :thick, :brown, "post", "-58,40 44,40 54,240 -64,240"),
    Part("Sea", :thin, :blue, "slab", "-234,122 -100,112 40,130 232,116 142,218 0,256 -142,220"),
    Part("Island", :thin, :green, "dome", "70,165 120,72 185,48 250,84 205,165"),
    Part("Weed", :thick, :green, "pebble", oval(-70, 184, 140, 76)),
  ],
}

const harbor = Design {
  title: "The Harbor",
  spot_count: 14,
  spare_count: 2,
  parts: [
    Part("Bay", :thin, :blue, "slab", "-260,52 -100,46 80,56 260,48 187,182 0,256 -187,184"),
    Part("Shoal", :thin, :green, "sliver", "-160,188 -20,170 166,180 90,240 -70,242"),
    Part("Hill", :thick, :green, "dome", "-264,-30 -190,-78 -105,-44 -50,92 -248,96"),
    Part("Cottage", :thick, :frosted, "block", "-200,-128 -112,-128 -110,-30 -203,-30"),
    Part("Roof", :thick, :brown, "wedge", "-156,-204 -86,-120 -226,-120"),
    Part("Tower", :thick, :frosted, "post", "160,-100 212,-100 232,62 142,62"),
    Part("Lamp", :thin, :brown, "tile", "160,-154 212,-154 211,-98 161,-98"),
    Part("Stripe", :thick, :brown, "chip", "150,-42 222,-56 227,0 144,12"),
    Part("Pier", :thin, :brown, "bar", "124,48 264,42 246,104 118,106"),
    Part("Hull", :thick, :brown, "shard", "-98,96 112,88 68,160 -56,162"),
    Part("Mainsail", :thick, :frosted, "wedge", "8,-150 112,80 6,90"),
    Part("Jib", :thick, :blue, "wedge", "0,-110 -2,88 -92,84"),
    Part("Sun", :thin, :brown, "pebble", oval(42, -150, 152, 146)),
  ],
}
