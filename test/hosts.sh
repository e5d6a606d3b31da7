#!/bin/sh
# Builds the library for C, and runs its caller, its tests and README.md's example. It runs in the
# package's folder.
set -eu

stet build --lib c glider.stet -o dist/c

# Compiles a file to a program of the same name in dist/.
compile() {
  cc -O2 -Wall -Wextra -Werror -Idist/c -Ihosts/c "$1" hosts/c/mission.c \
    dist/c/glider_rt.c dist/c/glider_try.c dist/c/libglider.a -pthread -lm \
    -o "dist/$(basename "$1" .c)"
}

# Prints README.md's block of code in that language.
from_readme() {
  sed -n '/^```'"$1"'$/,/^```$/p' README.md | sed '1d;$d'
}

compile hosts/c/job.c
dist/job > dist/job.txt
diff hosts/c/job.txt dist/job.txt

compile hosts/c/tests.c
dist/tests

from_readme c > dist/example.c
compile dist/example.c
dist/example > dist/example.txt
from_readme text | diff - dist/example.txt
