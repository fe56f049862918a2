#!/bin/sh
# Fills tables of each kind with many patterns of tags, and compares large ones with a Map.
set -e

stet build checks/large.stet -o tmp/large
timeout 300 tmp/large
