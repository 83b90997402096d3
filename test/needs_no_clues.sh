#!/bin/sh
# Well below 40 weights, a mobile with one placement is found, so no weight has to be revealed.
set -eu

for count in 16 20 24 30; do
  for seed in $(seq 1 30); do
    summary=$("$PROGRAM" $(seq 1 "$count") --seed "$seed")
    case $summary in
      *"with 0 revealed"*) ;;
      *) echo "$summary"; exit 1 ;;
    esac
  done
done
