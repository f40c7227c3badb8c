#!/bin/sh
# A program can be released whichever calls it makes. A release only proves what its program
# reaches, so one that makes fewer calls can fail in a way of its own.

. test/helpers/importer.sh

# The momenta that a call gives for the one particle. `raw` is its jets, from either clustering.
momenta_from() {
  case $1 in
    cluster) echo 'plain.map(jet => jet.momentum())' ;;
    cluster_corrected) echo 'corrected.map(jet => jet.corrected)' ;;
    trim_corrected) echo 'corrected.map(jet => jets.trim_corrected(jet).momentum)' ;;
    trim) echo "$raw.map(jet => jets.trim(jet).momentum)" ;;
    centre) echo "$raw.map(jet => jets.centre(jet).momentum())" ;;
  esac
}

program_that_calls() {
  echo 'import physics/jets { Momentum }'
  echo 'fn main() {'
  echo '  particles = [Momentum { px: 3, py: 4, pz: 0, energy: 5 }]'
  for call; do
    case $call in
      cluster)
        echo '  plain = jets.cluster(particles).jets'
        raw=plain ;;
      cluster_corrected)
        echo '  corrected = jets.cluster_corrected(particles, 1.0).jets'
        raw='corrected.map(jet => jet.raw)' ;;
    esac
    echo "  Console.print(\"{$(momenta_from "$call")}\")"
  done
  echo '}'
}

output_of() {
  for call; do
    case $call in
      centre) echo '[Momentum { px: 5, py: 0, pz: 0, energy: 5 }]' ;;
      *) echo '[Momentum { px: 3, py: 4, pz: 0, energy: 5 }]' ;;
    esac
  done
}

# Every jet comes from one of the two clusterings.
for first in cluster cluster_corrected 'cluster_corrected trim_corrected' \
    'cluster cluster_corrected' 'cluster cluster_corrected trim_corrected'; do
  for rest in '' trim centre 'trim centre'; do
    echo "calls: $first $rest"
    expect_release "$(program_that_calls $first $rest)" "$(output_of $first $rest)"
  done
done
