#!/bin/sh
set -e
# Builds the library for C, and tries it from there. It runs in the package's folder.

stet build aquifer.stet --lib c -o dist/c

compile() {
  cc -O2 -Wall -Wextra -Werror -Wno-unused-parameter -iquote dist/c -iquote examples \
    "$1" examples/basin.c dist/c/aquifer_rt.c dist/c/libaquifer.a -pthread -lm -o "$2"
}

# Runs the demo with the remaining arguments, and expects an exit status and a line of output.
expect_demo() {
  wanted=$1 line=$2 status=0
  shift 2
  dist/demo "$@" > dist/demo.txt 2>&1 || status=$?
  if [ "$status" != "$wanted" ] || ! grep -q "$line" dist/demo.txt; then
    cat dist/demo.txt
    echo "demo $*: wanted status $wanted and '$line', and got status $status"
    exit 1
  fi
}

compile examples/demo.c dist/demo
expect_demo 0 '^Solved'
expect_demo 1 '^Failed: some cells keep flipping' 60 130000
expect_demo 1 '^Failed: some cells keep flipping' 300 200000
expect_demo 0 ': 376 ask for 129987 and yield 124[0-9][0-9][0-9], with 4 cut back$' 60 130000 5
expect_demo 0 ': 9176 ask for [0-9]* and yield 133[0-9][0-9][0-9], with 44[0-9] cut back$' 300 200000 5

# These have to keep their answers, to the last digit that they print.
expect_checksum() {
  wanted=$1
  shift
  [ "$(dist/demo "$@" 2>&1 | cksum)" = "$wanted" ] || { echo "demo $*: its output changed"; exit 1; }
}

expect_checksum '1354923704 2896'
expect_checksum '936236935 2537' 60 130000
expect_checksum '3388630863 3683' 60 130000 5

# A step of each of these comes close to being solved again finely, which would take twice as long.
expect_iterations() {
  most=$1
  shift
  expect_demo 0 '^Solved' "$@"
  count=$(awk '/^$/ { exit } { sum += $6 } END { print sum }' dist/demo.txt)
  [ "$count" -le "$most" ] || { echo "demo $*: took $count iterations, and not $most"; exit 1; }
}

expect_iterations 190 30 1000000 100
expect_iterations 3000 400 200000 5

expect_demo 2 '^usage' 1
expect_demo 2 '^usage' 60 130000 deep

# Prints the README's block of C with this number.
readme_block() {
  awk -v wanted="$1" '/^```/ { is_wanted = $0 == "```c" && ++count == wanted; next } is_wanted' README.md
}

readme_block 1 > dist/readme.c
compile dist/readme.c dist/readme
[ "$(dist/readme)" = "The well stands at 492.50 m" ]

{ readme_block 1 | sed '/^int main/,$d'; readme_block 2; } > dist/readme.c
compile dist/readme.c dist/readme
[ "$(dist/readme)" = "It yields 250 at 495.00 m" ]

compile test/caller.c dist/caller
dist/caller
