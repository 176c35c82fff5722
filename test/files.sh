#!/bin/sh
# Checks the ways of handing the built program its grid, and that none of them overwrites it.
set -eu

expect_exit() {
  expected=$1
  shift
  code=0
  "$@" > out 2> err || code=$?
  [ "$code" = "$expected" ] || { echo "$*: exit code $code, not $expected: $(cat err)"; exit 1; }
}

printf 'ncols 3\nnrows 3\ncellsize 1\n1 2 3\n1 2 3\n1 2 3\n' > grid
expect_exit 0 "$PROGRAM" grid -o named
expect_exit 0 "$PROGRAM" - -o redirected < grid
cat grid | expect_exit 0 "$PROGRAM" - -o piped
diff -r named redirected
diff -r named piped

mkdir maps linked
cp grid maps/facing.asc
ln -s maps/facing.asc link
ln -s ../maps/facing.asc linked/shade.asc
expect_exit 2 "$PROGRAM" maps/facing.asc -o maps --format asc
expect_exit 2 "$PROGRAM" link -o maps --format asc
expect_exit 2 "$PROGRAM" maps/facing.asc -o linked --format asc
expect_exit 2 "$PROGRAM" - -o maps --format asc < maps/facing.asc
expect_exit 2 "$PROGRAM" - -o maps --format asc <> maps/facing.asc
cat maps/facing.asc | expect_exit 2 "$PROGRAM" - -o maps --format asc
cat maps/facing.asc | expect_exit 2 "$PROGRAM" /dev/stdin -o maps --format asc
cmp grid maps/facing.asc

mkdir -p blocked/shade.png
expect_exit 3 "$PROGRAM" grid -o blocked

mkdir looped
ln -s shade.png looped/shade.png
expect_exit 2 "$PROGRAM" grid -o looped
expect_exit 3 sh -c '"$PROGRAM" grid -o named > /dev/full'
