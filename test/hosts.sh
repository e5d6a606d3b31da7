#!/bin/sh
# Builds the library for C, and runs its caller and tests. It runs in the package's folder.
set -eu

stet build --lib c glider.stet -o dist/c

compile() {
  cc -O2 -Wall -Wextra -Werror -Idist/c "hosts/c/$1.c" hosts/c/mission.c \
    dist/c/glider_rt.c dist/c/glider_try.c dist/c/libglider.a -pthread -lm -o "dist/$1"
}

compile job
dist/job > dist/job.txt
diff hosts/c/job.txt dist/job.txt

compile tests
dist/tests
