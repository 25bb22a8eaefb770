// A small data preparation step. The contracts check the shapes and say what to allocate, and this
// program keeps the arrays and does the arithmetic.
#include <functional>
#include <iostream>
#include <numeric>

#include "shapes.hpp"

struct Array {
  explicit Array(shapes::Shape lengths)
      : shape(std::move(lengths)),
        values(std::accumulate(shape.begin(), shape.end(), std::size_t{1}, std::multiplies<>())) {}

  shapes::Shape shape;
  std::vector<double> values;
};

// Averages each run of `window` time steps.
static Array pool(const Array &series, int window) {
  static const shapes::Contract contract(
      "series: [*batch, steps * window, channels], window -> pooled: [*batch, steps, channels]");
  auto solution = contract.solve({series.shape, window});

  Array pooled(solution.output("pooled"));
  std::size_t channels = solution.size("channels");
  for (std::size_t at = 0; at < series.values.size(); ++at) {
    std::size_t row = at / channels / window;
    pooled.values[row * channels + at % channels] += series.values[at] / window;
  }
  return pooled;
}

// Subtracts a mean for each channel, or one mean from them all.
static Array center(Array series, const Array &mean) {
  static const shapes::Contract contract("series: [..., channels], mean: [#channels]");
  contract.solve({series.shape, mean.shape});

  for (std::size_t at = 0; at < series.values.size(); ++at) {
    series.values[at] -= mean.values[at % mean.values.size()];
  }
  return series;
}

static void prepare(const char *title, shapes::Shape shape, int window) {
  Array series(std::move(shape)), mean({2});
  std::iota(series.values.begin(), series.values.end(), 0.0);
  mean.values = {1, 2};

  std::cout << title << "\n";
  try {
    Array result = center(pool(series, window), mean);
    std::cout << "  shape";
    for (auto length : result.shape) std::cout << " " << length;
    std::cout << ", values";
    for (auto value : result.values) std::cout << " " << value;
    std::cout << "\n";
  } catch (const shapes::Mismatch &mismatch) {
    for (const auto &problem : mismatch.problems) std::cout << "  " << problem.message << "\n";
  }
}

int main() {
  prepare("One recording, of 4 steps and 2 channels:", {1, 4, 2}, 2);
  prepare("Steps and channels swapped:", {1, 2, 4}, 2);
  prepare("A window that doesn't divide the steps:", {1, 4, 2}, 3);
}
