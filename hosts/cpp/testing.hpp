// What tests.cpp and timings.cpp share.
#ifndef SHAPES_TESTING_HPP
#define SHAPES_TESTING_HPP

#include <cstdlib>
#include <iostream>

#include "shapes.hpp"

using shapes::Cause;
using shapes::Contract;
using shapes::Mismatch;
using shapes::Shape;
using shapes::ShapeList;
using shapes::Solution;
using Positions = std::vector<std::size_t>;
using Strings = std::vector<std::string>;

#define EXPECT(...) expect((__VA_ARGS__), __FILE__, __LINE__, #__VA_ARGS__)

inline void expect(bool holds, const char *file, int line, const char *text) {
  if (holds) return;
  std::cerr << file << ":" << line << ": failed: " << text << "\n";
  std::exit(1);
}

template <class Error, class Action>
Error thrown_by(Action action) {
  try {
    action();
  } catch (const Error &error) {
    return error;
  }
  std::cerr << "A call that should have thrown didn't.\n";
  std::exit(1);
}

inline Mismatch refusal(const char *signature, const std::vector<shapes::Argument> &arguments) {
  return thrown_by<Mismatch>([&] { Contract(signature).solve(arguments); });
}

#endif
