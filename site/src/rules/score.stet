// What a round that's won is worth.

pub const seat_points = 100
pub const brass_points = 100
pub const photo_finish_points = 50
pub const bump_cost = 30

// Poles after this many cost nothing more, so that a win is always worth something.
pub const most_bumps_charged = 3

// It's a photo finish if the player sits no more than this many ticks before the rival arrives.
pub const photo_finish_ticks = 6

pub data Score { brass: Size, bumps: Size, is_photo_finish: Bool, was_foretold: Bool = false }

pub data Item { label: Text, points: Int }

// The lines of the receipt.
pub fn Score.items(self) -> List<Item> {
  // However clumsy a win is, it's worth something.
  claim result.sum(item => item.points) > 0

  var items: List<Item> = [Item { label: "A seat", points: seat_points }]
  if @brass > 0 {
    items.push(Item {
      label: @brass.with_noun("brass ring", "brass rings"),
      points: @brass * brass_points,
    })
  }

  if @is_photo_finish {
    items.push(Item { label: "Photo finish", points: photo_finish_points })
  }

  if @bumps > 0 {
    items.push(Item {
      label: @bumps.with_noun("pole", "poles"),
      points: -min(@bumps, most_bumps_charged) * bump_cost,
    })
  }

  if @was_foretold {
    items.push(Item { label: "Fortune teller's half", points: -items.sum(item => item.points) / 2 })
  }

  items
}

pub fn Score.points(self) -> Int { @items().sum(item => item.points) }
