// Simulates a collision, and prints its jets, their branches and the top of a merge tree.

import jets { Jet, Momentum }
import random
import ./collisions { collision, gev }

fn describe(momentum: Momentum) -> Text {
  pt = (momentum.pt() / F64(gev)).to_fixed(1)
  "{pt} GeV at y {momentum.rapidity().to_fixed(2)}, φ {momentum.azimuth().to_fixed(2)}"
}

fn summary(jet: Jet) -> Text {
  "{describe(jet.momentum())}, {jet.particles.size.with_noun("particle", "particles")}"
}

// Follows the harder side down from the root, and prints what joined it at each merge.
fn print_last_merges(jet: Jet, count: Size) {
  var node = jet.root()
  for _ in 0..count {
    :merge(harder, softer) = node.origin else return
    Console.print("    gathered {describe(jet.tree[softer].momentum)}")
    node = jet.tree[harder]
  }
}

fn main() {
  var rng = random.new(7)
  particles = collision(edit rng, 2000)
  event = jets.cluster(particles, radius: 0.6, min_pt: F64(100 * gev))
  Console.print(
    "{particles.size} particles, {event.rejected.size} rejected, {event.near_ties.size} near ties"
  )

  for jet in event.jets {
    trimmed = jets.trim(jet)
    Console.print("\nJet of {summary(jet)}")
    for branch in trimmed.kept {
      Console.print("  branch of {summary(branch)}")
      print_last_merges(branch, 2)
    }

    Console.print(
      "  without its {trimmed.removed.size} weak branches: {describe(trimmed.momentum)}"
    )
    for tie in trimmed.near_ties { Console.print("  near tie: {tie.chosen} or {tie.rival}") }
  }
}
