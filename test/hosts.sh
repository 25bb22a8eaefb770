#!/bin/sh
# Builds the library, and runs its C++ callers. It runs in the package's folder.
set -eu

stet build --lib c shapes.stet -o dist/c
for name in shapes_rt shapes_try; do cc -O2 -c "dist/c/$name.c" -o "dist/c/$name.o"; done

build() {
  name=$1
  shift
  c++ -std=c++17 -Wall -Wextra -Werror "$@" -Idist/c "hosts/cpp/$name.cpp" \
    dist/c/shapes_rt.o dist/c/shapes_try.o dist/c/libshapes.a -pthread -o "dist/$name"
}

# Only in this dialect, which is gcc's default, does __int128 count as an integer.
build tests -O1 -std=gnu++17
dist/tests

build timings -O1
dist/timings

build demo -O1
dist/demo > dist/demo.printed
diff hosts/cpp/demo.expected dist/demo.printed

# Expects an error in each of some calls for each number that 64 bits can't hold, but not for an int.
# A static_assert can't tell, since gcc is stricter about narrowing there than it is in a real call.
only_integers_compile() {
  flags=$1
  shift
  {
    echo '#include "shapes.hpp"'
    echo 'using shapes::Shape, shapes::ShapeList;'
    echo 'enum Huge : __int128 {}; struct Half { operator float() const; };'
    for type in int float double 'long double' __int128 'unsigned __int128' Huge Half; do
      echo "void call(shapes::Contract contract, $type x) {"
      for arguments in "$@"; do
        echo "  contract.solve({$arguments});  // $type"
      done
      echo '}'
    done
  } > dist/numbers.cpp

  c++ $flags -fsyntax-only -Idist/c -Ihosts/cpp dist/numbers.cpp 2>&1 \
    | sed -n 's|^dist/numbers.cpp:\([0-9]*\):[0-9]*: error.*|\1p|p' | uniq > dist/numbers.errors
  sed -n -f dist/numbers.errors dist/numbers.cpp > dist/numbers.refused
  grep solve dist/numbers.cpp | grep -v '// int$' | diff - dist/numbers.refused
}

# In plain braces it's an error even with warnings turned off.
only_integers_compile '-std=gnu++17 -w' \
  'x' 'x, 3' '3, x' 'x, {3}' '{x}' '{x, 3}' '{3, x}' '{x, 3}, 3' '{x}, {3}'

# After a type's name, it's an error with README.md's flags.
only_integers_compile '-std=c++17 -O2' \
  'Shape{x}' 'Shape{x, 3}' 'Shape{3, x}' '3, Shape{x, x, x}' 'Shape({x, 3})' \
  'ShapeList{{x}}' 'ShapeList{{x, 80}}' 'ShapeList{{5, 80}, {80, x}}' 'ShapeList{Shape{x, 80}}' \
  'ShapeList(2, {x, 80})' 'std::vector<std::int64_t>{x, 3}' 'std::vector<Shape>{{x, 80}}'
