#!/bin/sh
# Runs the demo and both benchmarks as optimized programs. They check the answers to hundreds of
# millions of lookups, and fill, save, load and list a table with four million tags, which should
# take seconds.
set -e

stet build demo/main.stet -o tmp/demo
tmp/demo > tmp/demo.txt
# Each of the eight mats saw all 50,000 runners, and made no mistake.
test "$(awk '$3 == "50,000" && $5 == "0"' tmp/demo.txt | wc -l)" -eq 8

stet build bench/each_call.stet -o tmp/each_call
timeout 60 tmp/each_call

stet build bench/workloads.stet -o tmp/workloads
timeout 60 tmp/workloads
