#!/bin/sh
# Fills tables of each kind with many patterns of tags, compares large ones with a Map, and keeps
# loaded ones in step with their originals.
set -e

stet build checks/large.stet -o tmp/large
timeout 300 tmp/large
