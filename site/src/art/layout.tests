import ../rules/stone { places_under }

test "every patch is drawn inside its own stone" {
  for site in sites {
    for place in places_under(site) {
      expect site_of(place) == site
      for corner in patch_outline(place) {
        expect site_at(corner.toward(patch_middle(place), 0.01)) == site
      }
    }
  }
}

test "a shrimp's corner is on the outline of each of its three patches" {
  corner = Corner { place: Hex(each(-12..=12), each(-12..=12)), is_right: each(false, true) }
  for place in corner.places() {
    expect patch_outline(place).any(point => (point - corner_point(corner)).length() < 0.001)
  }
}

test "there's no site beyond the basin's edge" {
  expect site_at(Point(495.0, 0.0)) == Hex(3, 0)
  expect site_at(Point(500.0, 0.0)) is none
}
