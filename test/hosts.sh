#!/bin/sh
# Builds the library, and runs its C++ callers. It runs in the package's folder.
set -eu

stet build --lib c shapes.stet -o dist/c
for name in shapes_rt shapes_try; do cc -O2 -c "dist/c/$name.c" -o "dist/c/$name.o"; done

build() {
  name=$1
  shift
  c++ -std=c++17 -Wall -Wextra -Werror "$@" -Idist/c "hosts/cpp/$name.cpp" \
    dist/c/shapes_rt.o dist/c/shapes_try.o dist/c/libshapes.a -pthread -o "dist/$name"
}

# Only in this dialect, which is gcc's default, does __int128 count as an integer.
build tests -O1 -std=gnu++17
dist/tests

build demo -O1
dist/demo > dist/demo.printed
diff hosts/cpp/demo.expected dist/demo.printed

# A number that 64 bits can't hold has to be an error in each place, even where warnings aren't. A
# static_assert can't tell, since gcc is stricter about narrowing there than it is in a real call.
{
  echo '#include "shapes.hpp"'
  echo 'enum Huge : __int128 {}; struct Half { operator float() const; };'
  for type in int float double 'long double' __int128 'unsigned __int128' Huge Half; do
    echo "void call(shapes::Contract contract, $type x) {"
    for arguments in 'x' 'x, 3' '3, x' 'x, {3}' '{x}' '{x, 3}' '{3, x}' '{x, 3}, 3' '{x}, {3}'; do
      echo "  contract.solve({$arguments});  // $type"
    done
    echo '}'
  done
} > dist/numbers.cpp

c++ -std=gnu++17 -w -fsyntax-only -Idist/c -Ihosts/cpp dist/numbers.cpp 2>&1 \
  | sed -n 's|^dist/numbers.cpp:\([0-9]*\):[0-9]*: error.*|\1p|p' | uniq > dist/numbers.errors
sed -n -f dist/numbers.errors dist/numbers.cpp > dist/numbers.refused
grep solve dist/numbers.cpp | grep -v '// int$' | diff - dist/numbers.refused

# These are built as README.md says, where a warning wouldn't stop the build.
compiles() {
  printf '#include "shapes.hpp"\nvoid call(shapes::Contract contract, %s v) { %s; }\n' "$1" "$2" \
    | c++ -std=c++17 -O2 -fsyntax-only -Idist/c -Ihosts/cpp -x c++ - 2> dist/compiles.errors
}

for argument in 'shapes::ShapeList{{v, 80}}' 'shapes::Shape{v, 3}'; do
  compiles long "contract.solve({$argument})"
  if compiles double "contract.solve({$argument})"; then
    echo "$argument compiles with a fraction" >&2
    exit 1
  fi
done
