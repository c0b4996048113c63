// Chooses the spots of a player's picture.
import ../rules/geometry { Point }
import ../rules/light { Piece }
import ../rules/sketch { Mark }
import ./picture_overlaps { Overlap, roomy_overlaps }
import ./sites { Site, spacing }

const most_spots = 15

// The search for a spot on every piece tries about this many points of each overlap, and gives up
// after this many in all, so that no picture can keep the page busy.
const points_per_overlap = 60
const most_tries = 2000

// No room was found for a spot on the piece at this index.
pub data NoRoom { index: Int }

// The marks are in order from the top of the picture down.
pub fn marks_for_picture(pieces: [Piece]) -> List<Mark> {
  var overlaps = roomy_overlaps(pieces)
  hung = List.filled_by(pieces.size, index => index).filter(index => pieces[index].is_hung())
  for index in hung {
    if not overlaps.any(overlap => overlap.layers.has(index)) { fail NoRoom { index } }
  }

  // First every piece gets a spot.
  open = overlaps.flat_map(samples_of)
  var sites = sites_on(hung, open) else fail NoRoom { index: first_crowded_out(hung, open) }

  // Then each other overlap does, beginning with those that are likeliest to be crowded out.
  overlaps.retain(overlap => not sites.any(site => site.layers == overlap.layers))
  for overlap in overlaps.sorted_by(it => it.points.size) {
    if sites.size >= most_spots { break }
    free = overlap.points.filter(point => sites.all(site => are_apart(site.at, point)))
    if free.is_empty() { continue }
    middle = middle_of(free)
    at = free.min_by(point => point.minus(middle).length_squared()) else panic("a point is free")
    sites.push(Site { at, layers: overlap.layers })
  }

  sites.sorted_by(site => (site.at.y, site.at.x)).map(site => mark_for(site, pieces))
}

fn are_apart(one: Point, other: Point) -> Bool {
  one.minus(other).length_squared() >= spacing * spacing
}

fn middle_of(points: [Point]) -> Point {
  Point { x: points.sum(it => it.x) / points.size, y: points.sum(it => it.y) / points.size }
}

// Some points from all over an overlap, with the most central first.
fn samples_of(overlap: Overlap) -> List<Site> {
  var sites = List<Site>()
  for i in 0..overlap.points.size by overlap.points.size.ceil_div(points_per_overlap) {
    sites.push(Site { at: overlap.points[i], layers: overlap.layers })
  }

  middle = middle_of(overlap.points)
  sites.sorted_by(site => site.at.minus(middle).length_squared())
}

// Sites that are apart from each other, with one on each of the pieces at these indexes.
fn sites_on(indexes: [Int], open: [Site]) -> List<Site>? {
  var tries = 0
  search(indexes, open, edit tries)
}

// The piece with the least room goes first. If its spot leaves none for another, it tries the next.
fn search(bare: [Int], open: [Site], edit tries: Int) -> List<Site>? {
  tightest = bare.min_by(index => open.count(site => site.layers.has(index))) else return some([])
  for site in open {
    if not site.layers.has(tightest) { continue }
    tries += 1
    if tries > most_tries { break }
    still_bare = bare.filter(index => not site.layers.has(index))
    still_open = open.filter(other => {
      are_apart(site.at, other.at) and other.layers.any(index => still_bare.has(index))
    })

    if search(still_bare, still_open, edit tries) is some(rest) { return rest + [site] }
  }

  none
}

// The first piece that can't have a spot along with those before it.
fn first_crowded_out(hung: [Int], open: [Site]) -> Int {
  for i, index in hung {
    if sites_on(hung[..i + 1], open) is none { return index }
  }

  panic("there's no room for them all")
}

// A spot is named for the form of the smallest piece on it, such as "Pebble".
fn mark_for(site: Site, pieces: [Piece]) -> Mark {
  form = pieces[site.smallest(pieces)].glass.form
  Mark { name: form[..1].upper_ascii() + form[1..], at: site.at }
}
