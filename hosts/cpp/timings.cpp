// Tests that the solver is prompt on long lists and hard formulas. Stet's own tests aren't
// optimized, so these run on the built library.
#include <algorithm>
#include <ctime>
#include <iostream>
#include <numeric>
#include <random>

#include "testing.hpp"

// Returns items that are each made from their position.
template <class Make>
static ShapeList long_list(Make make, std::int64_t count = 100000) {
  ShapeList items;
  for (std::int64_t at = 0; at < count; ++at) items.push_back(make(at));
  return items;
}

// Expects a call to take less than some CPU time. On a long list, work for every pair of items
// would take minutes.
template <class Call>
static auto promptly(Call call, double seconds = 1) {
  std::clock_t start = std::clock();
  auto result = call();
  EXPECT(std::clock() - start < seconds * CLOCKS_PER_SEC);
  return result;
}

static void a_long_list_makes_one_answer_or_one_line() {
  const char *signature = "xs: n of [~t, d] -> y: [sum(t), d]";
  ShapeList xs = long_list([](auto at) { return Shape{at, 80}; });
  Solution solution = promptly([&] { return Contract(signature).solve({xs}); });
  EXPECT(solution.output("y") == Shape{4999950000, 80});

  xs[0] = {0, 81};
  Positions others(99999);
  std::iota(others.begin(), others.end(), 1);
  Mismatch mismatch = promptly([&] { return refusal(signature, {xs}); });
  EXPECT(mismatch.problems.size() == 1 && mismatch.problems[0].cause == Cause::disagreement);
  EXPECT(mismatch.problems[0].positions == others);
  EXPECT(std::string(mismatch.what()) ==
         "xs item 1 axis 1 is 80, but must be d (d = 81 from xs item 0 axis 1); "
         "99999 items fail like this");
}

static void no_item_costs_more_in_a_long_list() {
  auto count_of = [](const char *signature, auto make) {
    ShapeList items = long_list(make);
    auto problems = promptly([&] { return refusal(signature, {items}); }).problems;
    EXPECT(problems.size() == 1);
    return problems[0].positions.size();
  };

  auto pair = [](auto at) { return Shape{at, 1}; };
  EXPECT(count_of("xs: _ of [~t, sum(t) + max(t) - ~t]", pair) == 100000);
  EXPECT(count_of("xs: _ of [~t, 2 * ~t * k]", pair) == 100000);
  EXPECT(count_of("xs: _ of [~t, #k * 2]", pair) == 0);  // No item determines k.
  EXPECT(count_of("xs: _ of [_]", pair) == 100000);
  EXPECT(count_of("xs: _ of [#*b]", [](auto at) { return Shape{at < 50000 ? 1 : at}; }) == 49999);
}

static void a_long_list_is_rounded_item_by_item() {
  ShapeList wave = long_list([](auto at) { return Shape{at}; });
  ShapeList mel = long_list([](auto at) { return Shape{at / 160 + 1, 80}; });
  const char *signature = "wave: n of [~s], mel: n of [floor(~s / hop) + 1, 80]";
  EXPECT(promptly([&] { return Contract(signature).solve({wave, mel}); }).size("hop") == 160);

  mel[99999][0] += 1;
  auto problems = promptly([&] { return refusal(signature, {wave, mel}); }).problems;
  EXPECT(problems.size() == 1 && problems[0].positions == Positions{99999});
}

static void a_long_padded_list_takes_seconds_at_most() {
  ShapeList wave = long_list([](auto at) { return Shape{160000 + at}; });
  ShapeList frames = long_list([&](auto at) { return Shape{(wave[at][0] + 511) / 512}; });
  ShapeList padded = long_list([&](auto at) { return Shape{frames[at][0] * 512}; });

  auto solve = [](const char *signature, const std::vector<shapes::Argument> &arguments) {
    Solution solution = promptly([&] { return Contract(signature).solve(arguments); }, 5);
    return Shape{solution.size("n"), solution.size("block")};
  };
  EXPECT(solve("wave: n of [~s], padded: n of [ceil(~s / block) * block], "
               "frames: n of [ceil(~s / block)]",
               {wave, padded, frames}) == Shape{100000, 512});
  EXPECT(solve("wave: n of [~s], frames: n of [ceil(~s / block)], "
               "padded: n of [ceil(~s / block) * block]",
               {wave, frames, padded}) == Shape{100000, 512});

  Positions uneven;
  for (std::size_t at = 0; at < wave.size(); ++at) {
    if (wave[at][0] % 512 != 0) uneven.push_back(at);
  }

  const char *signature = "wave: n of [~s], padded: n of [ceil(~s / block) * block]";
  auto problems = promptly([&] { return refusal(signature, {padded, wave}); }, 5).problems;
  EXPECT(problems.size() == 1 && problems[0].cause == Cause::no_solution);
  EXPECT(problems[0].arguments == Strings{"wave", "padded"});
  EXPECT(problems[0].positions == uneven && uneven.size() == 99805);

  problems = promptly([&] { return refusal(signature, {wave, padded}); }, 5).problems;
  EXPECT(problems.size() == 1 && problems[0].cause == Cause::undetermined);
  EXPECT(problems[0].message.find("block isn't determined") == 0 && problems[0].positions.empty());
}

// Each list has recordings of 10 seconds to an hour, in no order, and gets 100 µs for each.
static void any_padding_to_any_block_is_prompt() {
  std::mt19937_64 random(1);
  for (std::string formula : {"ceil(s / block) * block", "block * floor(s / block)",
                              "floor((s + block - 1) / block) * block",
                              "(floor(s / block) + 1) * block",
                              "ceil(s / (2 * block)) * 2 * block",
                              "ceil((s - 400) / block) * block + 400"}) {
    Contract pad("s, block -> y: [" + formula + "]");
    std::string signature =
        "wave: n of [~s], padded: n of [" + formula.insert(formula.find('s'), "~") + "]";

    for (std::int64_t block : {1, 441, 509, 4096}) {
      ShapeList wave =
          long_list([&](auto) { return Shape(1, 160000 + random() % 57440000); }, 3000);
      ShapeList padded =
          long_list([&](auto at) { return pad.solve({wave[at][0], block}).output("y"); }, 3000);
      auto cause_of = [&](const ShapeList &first, const ShapeList &second) {
        auto call = [&] { return refusal(signature.c_str(), {first, second}); };
        return promptly(call, 0.3).problems.at(0).cause;
      };

      EXPECT(cause_of(wave, padded) == Cause::undetermined);
      EXPECT(wave == padded || cause_of(padded, wave) == Cause::no_solution);
    }
  }
}

static void a_long_list_of_unfolded_images_is_prompt() {
  const char *signature =
      "xs: n of [c, ~h, ~w], cols: n of [(~h - k + 1) * (~w - k + 1), c * k * k]";
  ShapeList xs = long_list([](auto at) { return Shape{3, 480, 640 + at}; });
  ShapeList cols = long_list([](auto at) { return Shape{478 * (638 + at), 27}; });
  Solution solution = promptly([&] { return Contract(signature).solve({xs, cols}); }, 0.5);
  EXPECT(solution.size("c") == 3 && solution.size("k") == 3);

  Positions all(100000);
  std::iota(all.begin(), all.end(), 0);
  xs.assign(100000, {3, 480, 640});
  cols.assign(100000, {27, 304964});
  auto problems = refusal(signature, {xs, cols}).problems;
  EXPECT(problems.size() == 2);
  for (int axis : {0, 1}) {
    EXPECT(problems[axis].cause == Cause::no_solution && problems[axis].positions == all);
    EXPECT(problems[axis].message.find("cols item 0 axis " + std::to_string(axis)) == 0);
  }
}

static void no_slow_list_holds_up_a_size_that_another_gives() {
  using List = std::pair<std::string, ShapeList>;
  auto list = [](std::string text, auto make) {
    return List{text, long_list([&](auto at) { return make(160000 + at); }, 20000)};
  };

  // With k = 512, each of these has several answers for every item, and is slow to show it.
  const std::vector<List> slow{
      list("a: n of [~s, (~s - k) * (~s - k)]",
           [](auto s) { return Shape{s, (s - 512) * (s - 512)}; }),
      list("b: n of [floor(~s / (k * 1000))]", [](auto) { return Shape{0}; }),
      list("c: n of [ceil(~s / k) * k + floor(1 / k)]",
           [](auto s) { return Shape{(s + 511) / 512 * 512}; })};

  // The first item of each of these gives k, though the last has to give another size first.
  for (const List &quick :
       {list("d: n of [k * k]", [](auto) { return Shape{512 * 512}; }),
        list("d: n of [ceil(~s / k)]", [](auto s) { return Shape{(s + 511) / 512}; }),
        list("d: n of [m * k, m + 1]", [](auto) { return Shape{3 * 512, 4}; })}) {
    std::vector<int> order{0, 1, 2, 3};
    do {
      std::string signature = "n";
      std::vector<shapes::Argument> arguments{20000};
      for (int at : order) {
        const List &each = at < 3 ? slow[at] : quick;
        signature += ", " + each.first;
        arguments.push_back(each.second);
      }
      EXPECT(promptly([&] { return Contract(signature).solve(arguments); }, 0.1).size("k") == 512);
    } while (std::next_permutation(order.begin(), order.end()));
  }
}

static void a_high_power_is_solved_promptly() {
  std::string formula = "(n - k)";
  for (int power = 1; power < 80; ++power) formula += " * (n - k)";

  const std::int64_t k = std::int64_t{1} << 62;
  auto call = [&] { return Contract("x: [" + formula + "], k").solve({{0}, k}); };
  EXPECT(promptly(call, 15).size("n") == k);
}

int main() {
  a_long_list_makes_one_answer_or_one_line();
  no_item_costs_more_in_a_long_list();
  a_long_list_is_rounded_item_by_item();
  any_padding_to_any_block_is_prompt();
  a_long_padded_list_takes_seconds_at_most();
  no_slow_list_holds_up_a_size_that_another_gives();
  a_long_list_of_unfolded_images_is_prompt();
  a_high_power_is_solved_promptly();
  std::cout << "The timings passed.\n";
}
