#!/bin/sh
# Holds both ends to their promised memory on every mix of the worst loads. Run it from the top.
set -eu
stet build test/memory.stet -o tmp/memory
tmp/memory all
