#!/bin/sh
# Makes primers with the built demo, packs one order, and unpacks it in other runs.
set -eu
work=$(mktemp -d)
trap 'rm -r "$work"' EXIT
stet build demo/main.stet --dev -o "$work/demo"
python3 bench/make_data.py orders 100000 > "$work/orders.jsonl"
python3 bench/make_data.py logs 1000 > "$work/logs.jsonl"
cd "$work"

head -n 1000 orders.jsonl | ./demo prime > orders.primer
./demo prime < logs.jsonl > logs.primer
tail -n 1 orders.jsonl > order.jsonl
./demo pack "$work/orders.primer" < order.jsonl > message
./demo unpack logs.primer orders.primer < message > unpacked
cmp unpacked order.jsonl

# The id is the start of the SHA-256 of all but the last 32 bytes.
id=$(python3 -c 'import hashlib, sys
print(hashlib.sha256(sys.stdin.buffer.read()[:-32]).hexdigest()[:16])' < orders.primer)
code=0
./demo unpack logs.primer < message > unpacked 2> errors || code=$?
test "$code" = 1
test ! -s unpacked
grep "needs the primer $id," errors

./demo prime < orders.jsonl > full.primer 2> errors
grep "the last samples were left out" errors
