#!/bin/sh
# Runs the demo and the benchmark as optimized programs. The benchmark checks the answers to over a
# hundred million lookups and fills, saves, loads and lists a table with four million tags, which
# should take seconds.
set -e

stet build demo/main.stet -o tmp/demo
tmp/demo > tmp/demo.txt
# Each of the eight mats saw all 50,000 runners, and made no mistake.
test "$(awk '$3 == "50,000" && $5 == "0"' tmp/demo.txt | wc -l)" -eq 8

stet build bench/main.stet -o tmp/bench
timeout 60 tmp/bench

stet build bench/load.stet -o tmp/load
timeout 60 tmp/load
