// A small data preparation step. The contracts check the shapes and say what to allocate, and this
// program keeps the arrays and does the arithmetic.
#include <algorithm>
#include <functional>
#include <iostream>
#include <numeric>
#include <set>

#include "shapes.hpp"

struct Array {
  explicit Array(shapes::Shape lengths)
      : shape(std::move(lengths)),
        values(std::accumulate(shape.begin(), shape.end(), std::size_t{1}, std::multiplies<>())) {}

  shapes::Shape shape;
  std::vector<double> values;
};

// Averages each run of `window` time steps.
static Array pool(const Array &series, int window) {
  static const shapes::Contract contract(
      "series: [*batch, steps * window, channels], window -> pooled: [*batch, steps, channels]");
  auto solution = contract.solve({series.shape, window});

  Array pooled(solution.output("pooled"));
  std::size_t channels = solution.size("channels");
  for (std::size_t at = 0; at < series.values.size(); ++at) {
    std::size_t row = at / channels / window;
    pooled.values[row * channels + at % channels] += series.values[at] / window;
  }
  return pooled;
}

// Subtracts a mean for each channel, or one mean from them all.
static Array center(Array series, const Array &mean) {
  static const shapes::Contract contract("series: [..., channels], mean: [#channels]");
  contract.solve({series.shape, mean.shape});

  for (std::size_t at = 0; at < series.values.size(); ++at) {
    series.values[at] -= mean.values[at % mean.values.size()];
  }
  return series;
}

// Pads each sample with zeros to the longest, and stacks them.
static Array collate(const std::vector<Array> &samples) {
  static const shapes::Contract contract("samples: n of [~t, d] -> batch: [n, max(t), d]");
  shapes::ShapeList sample_shapes;
  for (const Array &sample : samples) sample_shapes.push_back(sample.shape);

  Array batch(contract.solve({sample_shapes}).output("batch"));
  std::size_t stride = batch.shape[1] * batch.shape[2];
  for (std::size_t at = 0; at < samples.size(); ++at) {
    const auto &values = samples[at].values;
    std::copy(values.begin(), values.end(), batch.values.begin() + at * stride);
  }
  return batch;
}

static void print(const Array &array) {
  std::cout << "  shape";
  for (auto length : array.shape) std::cout << " " << length;
  std::cout << ", values";
  for (auto value : array.values) std::cout << " " << value;
  std::cout << "\n";
}

// Collates a batch, without any samples that don't fit.
static void load(const char *title, const shapes::ShapeList &sample_shapes) {
  std::vector<Array> samples(sample_shapes.begin(), sample_shapes.end());
  for (Array &sample : samples) std::iota(sample.values.begin(), sample.values.end(), 1.0);

  std::cout << title << "\n";
  try {
    print(collate(samples));
  } catch (const shapes::Mismatch &mismatch) {
    std::set<std::size_t, std::greater<>> dropped;
    for (const auto &problem : mismatch.problems) {
      std::cout << "  " << problem.message << "\n";
      dropped.insert(problem.positions.begin(), problem.positions.end());
    }
    for (std::size_t at : dropped) samples.erase(samples.begin() + at);
    print(collate(samples));
  }
}

static void prepare(const char *title, shapes::Shape shape, int window) {
  Array series(std::move(shape)), mean({2});
  std::iota(series.values.begin(), series.values.end(), 0.0);
  mean.values = {1, 2};

  std::cout << title << "\n";
  try {
    print(center(pool(series, window), mean));
  } catch (const shapes::Mismatch &mismatch) {
    for (const auto &problem : mismatch.problems) std::cout << "  " << problem.message << "\n";
  }
}

int main() {
  prepare("One recording, of 4 steps and 2 channels:", {1, 4, 2}, 2);
  prepare("Steps and channels swapped:", {1, 2, 4}, 2);
  prepare("A window that doesn't divide the steps:", {1, 4, 2}, 3);
  load("A batch of samples with 1, 3 and 2 steps:", {{1, 2}, {3, 2}, {2, 2}});
  load("The second sample transposed, and so dropped:", {{1, 2}, {2, 3}, {2, 2}});
}
