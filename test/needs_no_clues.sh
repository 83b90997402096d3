#!/bin/sh
# Well below 40 weights, a mobile with one placement is found, so no weight has to be revealed.
set -eu

expect_no_clues() {
  summary=$("$PROGRAM" "$@" --replace)
  case $summary in
    *"with 0 revealed"*) ;;
    *) echo "$*: $summary"; exit 1 ;;
  esac
}

for count in 16 20 24 30; do
  for seed in $(seq 1 30); do
    expect_no_clues $(seq 1 "$count") --seed "$seed"
  done
done

# Every set of two or more weights from 1 to 10. Each bit of the seed picks a weight.
for seed in $(seq 1 1023); do
  set --
  for weight in 1 2 3 4 5 6 7 8 9 10; do
    if [ $((seed >> (weight - 1) & 1)) = 1 ]; then set -- "$@" "$weight"; fi
  done
  if [ $# -ge 2 ]; then expect_no_clues "$@" --seed "$seed"; fi
done
