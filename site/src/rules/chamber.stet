// Lays out a picture of the chamber, with a dot for each seat.
import ./book { Book }
import ./count
import ./house { Position, Side, Vote }
import ./sitting { Sitting }

pub data Seat { side: Side, position: Position, is_away: Bool }

// The picture is a half circle of radius 1, whose center is at (0, 0), with y going down.
pub data Dot { x: F64, y: F64, radius: F64 }

const inner_radius = 0.42
const pi = 3.141592653589793

// The seats from left to right: the Ayes, those who abstain, and the Noes. The empty ones are
// nearest to the middle, and a lobby's smaller party is next to them, so that rebels stand out.
pub fn seats(book: Book, vote: Vote) -> List<Seat> {
  // The picture has every seat, and shows the same count as the figures under it.
  claim result.size == book.sitting.government.seats + book.sitting.opposition.seats
  claim filled(result, :aye) == count.tally(book, vote).ayes
  claim filled(result, :no) == count.tally(book, vote).noes

  var all = book.sitting.members.map(member => Seat {
    side: member.side,
    position: member.position(vote),
    is_away: count.attendance(book, member, vote).is_away(),
  })

  prove every lobby: Position {
    filled(all, lobby) == book.sitting.members.count(
      member => member.position(vote) == lobby
        and not count.attendance(book, member, vote).is_away()
    )
  }

  add_unnamed(edit all, book.sitting, vote, :government)
  add_unnamed(edit all, book.sitting, vote, :opposition)

  all.sorted_by(seat => {
    is_rebel = seat.position != vote.line(seat.side)
    distance = if seat.is_away { 1 } else if is_rebel { 2 } else { 3 + Int(seat.side) }
    -seat.position.swing * distance
  })
}

fn add_unnamed(edit all: List<Seat>, sitting: Sitting, vote: Vote, side: Side) {
  claim all.size == (old all).size + sitting.unnamed(side)
  claim every lobby: Position {
    filled(all, lobby)
      == filled(old all, lobby) + if vote.line(side) == lobby { sitting.unnamed(side) } else { 0 }
  }

  all.grow_by(sitting.unnamed(side), Seat { side, position: vote.line(side), is_away: false })
}

spec fn filled(all: [Seat], lobby: Position) -> Int {
  all.count(seat => seat.position == lobby and not seat.is_away)
}

// Places this many dots on rings, and returns them from left to right.
pub fn dots(total: Size) -> List<Dot> {
  rings = max(2, (F64(total) / 4.0).sqrt().ceil().to_int_clamped(1, 100))
  gap = (1.0 - inner_radius) / F64(rings - 1)
  radii = List.filled_by(rings, ring => inner_radius + gap * F64(ring))
  spacing = pi * radii.sum() / F64(total)
  radius = min(0.09, 0.4 * min(gap, spacing))

  // Each ring takes a share of the dots that are left, in proportion to its length.
  var placed = List<(F64, Dot)>()
  for ring, distance in radii {
    left = total - placed.size
    share = (F64(left) * distance / radii[ring..].sum()).round().to_int_clamped(0, left)
    for i in 0..share {
      angle = if share == 1 { pi / 2.0 } else { pi * F64(i) / F64(share - 1) }
      placed.push((angle, Dot { x: -distance * angle.cos(), y: -distance * angle.sin(), radius }))
    }
  }

  placed.sort_with((a, b) => a.0 < b.0)
  placed.map(((_, dot)) => dot)
}

test "every seat gets a dot, and no two dots touch" {
  total = each(2, 3, 5, 16, 17, 61, 100, 650)
  placed = dots(total)
  expect placed.size == total
  for i, a in placed {
    expect placed[..i].all(b => (a.x - b.x).hypot(a.y - b.y) > a.radius + b.radius)
  }
}
