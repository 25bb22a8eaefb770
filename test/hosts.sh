#!/bin/sh
# Builds the library, and runs its C++ callers. It runs in the package's folder.
set -eu

stet build --lib c shapes.stet -o dist/c
for name in shapes_rt shapes_try; do cc -O2 -c "dist/c/$name.c" -o "dist/c/$name.o"; done

build() {
  name=$1
  shift
  c++ -std=c++17 -Wall -Wextra -Werror "$@" -Idist/c "hosts/cpp/$name.cpp" \
    dist/c/shapes_rt.o dist/c/shapes_try.o dist/c/libshapes.a -pthread -o "dist/$name"
}

# Only in this dialect, which is gcc's default, does __int128 count as an integer.
build tests -O1 -std=gnu++17
dist/tests

build demo -O1
dist/demo > dist/demo.printed
diff hosts/cpp/demo.expected dist/demo.printed

# A fraction has to be an error even where warnings aren't.
printf '#include "shapes.hpp"\nvoid f(shapes::Contract c, double x) { c.solve({{x, 3}}); }\n' \
  > dist/numbers.cpp
if c++ -std=gnu++17 -w -fsyntax-only -Idist/c -Ihosts/cpp dist/numbers.cpp 2> dist/numbers.errors
then
  echo "A fraction was taken for a length." >&2
  exit 1
fi
