#!/bin/sh
# A program that makes all five calls can be released from its own project.

. test/helpers/importer.sh

expect_release 'import physics/jets { Momentum }

fn main() {
  particles = [Momentum { px: 3, py: 4, pz: 0, energy: 5 }]
  for jet in jets.cluster(particles).jets {
    Console.print("cluster: {jet.momentum()}")
    Console.print("trim: {jets.trim(jet).momentum}")
    Console.print("centre: {jets.centre(jet).momentum()}")
  }

  for jet in jets.cluster_corrected(particles, 1.0).jets {
    Console.print("cluster_corrected: {jet.corrected}")
    Console.print("trim_corrected: {jets.trim_corrected(jet).momentum}")
  }
}' 'cluster: Momentum { px: 3, py: 4, pz: 0, energy: 5 }
trim: Momentum { px: 3, py: 4, pz: 0, energy: 5 }
centre: Momentum { px: 5, py: 0, pz: 0, energy: 5 }
cluster_corrected: Momentum { px: 3, py: 4, pz: 0, energy: 5 }
trim_corrected: Momentum { px: 3, py: 4, pz: 0, energy: 5 }'
