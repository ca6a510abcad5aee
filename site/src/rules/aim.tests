import ../art/layout { site_middle }
import ./basin { sites }

test "an arrow goes to a site exactly when that lies its way in the picture" {
  for from in sites {
    for site in sites {
      step = site_middle(site) - site_middle(from)
      ways = [step.x < -1.0, step.x > 1.0, step.y < -1.0, step.y > 1.0]
      for i, arrow in [Arrow.left, :right, :up, :down] {
        expect (next_site([site], from, arrow) == site) == ways[i]
      }
    }
  }
}
