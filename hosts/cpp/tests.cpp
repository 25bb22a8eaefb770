// Tests the library through its C++ interface.
#include <algorithm>
#include <atomic>
#include <cstdlib>
#include <ctime>
#include <iostream>
#include <limits>
#include <numeric>
#include <optional>
#include <random>
#include <thread>

#include "shapes.hpp"

using shapes::Cause;
using shapes::Contract;
using shapes::Mismatch;
using shapes::Shape;
using shapes::ShapeList;
using shapes::Solution;
using Positions = std::vector<std::size_t>;
using Strings = std::vector<std::string>;

#define EXPECT(...) expect((__VA_ARGS__), __LINE__, #__VA_ARGS__)

static void expect(bool holds, int line, const char *text) {
  if (holds) return;
  std::cerr << "tests.cpp:" << line << ": failed: " << text << "\n";
  std::exit(1);
}

template <class Error, class Action>
static Error thrown_by(Action action) {
  try {
    action();
  } catch (const Error &error) {
    return error;
  }
  std::cerr << "tests.cpp: a call that should have thrown didn't\n";
  std::exit(1);
}

static Mismatch refusal(const char *signature, const std::vector<shapes::Argument> &arguments) {
  return thrown_by<Mismatch>([&] { Contract(signature).solve(arguments); });
}

static void a_solution_outlives_its_contract() {
  auto solution = Contract("x: [t, h*d], h -> y: [h, t, d], loss: []").solve({{10, 512}, 8});
  EXPECT(solution.size("d") == 64);
  EXPECT(solution.output("y") == Shape{8, 10, 64});
  EXPECT(solution.output("loss").empty());
  thrown_by<std::out_of_range>([&] { solution.size("y"); });
}

// Mismatch and std::out_of_range are logic errors too, so it's the message that tells.
template <class Action>
static bool says_moved_from(Action action) {
  std::string message = thrown_by<std::logic_error>(action).what();
  return message.find("was moved from") != std::string::npos;
}

static void a_moved_from_contract_throws() {
  Contract a("x: [n] -> y: [n]");
  Contract b = std::move(a);
  EXPECT(b.solve({{3}}).size("n") == 3);
  EXPECT(says_moved_from([&] { a.solve({{3}}); }));
  EXPECT(says_moved_from([&] { a.input_names(); }));
  EXPECT(says_moved_from([&] { a.solving_order(); }));
  a = b;
  EXPECT(a.solve({{3}}).size("n") == 3);
}

static void a_moved_from_solution_throws() {
  Solution s = Contract("x: [n] -> y: [n]").solve({{3}});
  Solution t = std::move(s);
  EXPECT(t.output("y") == Shape{3});
  EXPECT(says_moved_from([&] { s.size("n"); }));
  EXPECT(says_moved_from([&] { s.output("y"); }));
}

// Runs every sequence of three copies and moves between two variables, and from each to itself.
// Afterward, each has to hold the value that it was last given, or else say that it was moved from.
// `check` gets a variable and the position in `values` of what it should hold, if anything.
template <class Value, class Check>
static void try_copies_and_moves(const std::vector<Value> &values, Check check) {
  static_assert(std::is_nothrow_move_constructible_v<Value>);
  static_assert(std::is_nothrow_move_assignable_v<Value>);

  for (int sequence = 0; sequence < 16 * 16 * 16; ++sequence) {
    std::vector<Value> variables = values;
    std::optional<int> held[] = {0, 1};
    for (int step : {sequence % 16, sequence / 16 % 16, sequence / 256}) {
      int from = step & 1, to = step >> 1 & 1;
      bool moves = step & 4, constructs = step & 8;
      Value &source = variables[from];
      if (constructs) {
        variables[to] = moves ? Value(std::move(source)) : Value(source);
      } else if (moves) {
        variables[to] = std::move(source);
      } else {
        variables[to] = source;
      }
      held[to] = moves ? std::exchange(held[from], std::nullopt) : held[from];
    }
    for (int at : {0, 1}) check(variables[at], held[at]);
  }
}

static void every_method_of_a_contract_survives_any_moves() {
  const std::vector<Contract> contracts{Contract("x: [*b, n], xs: _ of [~t] -> y: [n]"),
                                        Contract("w: [*c, m], ws: _ of [~u] -> z: [m]")};
  try_copies_and_moves(contracts, [&](const Contract &contract, std::optional<int> held) {
    auto check = [&](auto call) {
      EXPECT(held ? call(contract) == call(contracts[*held])
                  : says_moved_from([&] { call(contract); }));
    };
    check([&](const Contract &each) {
      return each.solve({{2, 3}, ShapeList{{4}}}).size(held == 0 ? "n" : "m");
    });
    check([](const Contract &each) { return each.input_names(); });
    check([](const Contract &each) { return each.size_names(); });
    check([](const Contract &each) { return each.group_names(); });
    check([](const Contract &each) { return each.ragged_names(); });
    check([](const Contract &each) { return each.output_names(); });
    check([](const Contract &each) { return each.solving_order(); });
  });
}

static void every_method_of_a_solution_survives_any_moves() {
  const Contract contract("x: [*b, n], xs: _ of [~t] -> y: [n, *b]");
  const std::vector<Solution> solutions{contract.solve({{2, 3}, ShapeList{{7}}}),
                                        contract.solve({{4, 5, 6}, ShapeList{{8}, {9}}})};
  try_copies_and_moves(solutions, [&](const Solution &solution, std::optional<int> held) {
    auto check = [&](auto call) {
      EXPECT(held ? call(solution) == call(solutions[*held])
                  : says_moved_from([&] { call(solution); }));
    };
    check([](const Solution &each) { return each.size("n"); });
    check([](const Solution &each) { return each.group("b"); });
    check([](const Solution &each) { return each.ragged("t"); });
    check([](const Solution &each) { return each.output("y"); });
  });
}

static void a_contract_describes_itself() {
  Contract contract("x: [h*d], h -> y: [d]");
  EXPECT(contract.input_names() == Strings{"x", "h"});
  EXPECT(contract.size_names() == Strings{"h", "d"});
  EXPECT(contract.output_names() == Strings{"y"});
  EXPECT(contract.solving_order() == Strings{"h from argument h", "d from x axis 0"});
}

static void a_group_has_any_rank() {
  Contract contract("x: [*batch, d] -> y: [*batch]");
  EXPECT(contract.group_names() == Strings{"batch"});
  EXPECT(contract.solve({{4, 2, 9}}).group("batch") == Shape{4, 2});
  EXPECT(contract.solve({{9}}).output("y").empty());
}

static void braces_make_a_shape() {
  EXPECT(Contract("x: [n]").solve({{5}}).size("n") == 5);
  EXPECT(Contract("n").solve({0}).size("n") == 0);
  EXPECT(Contract("x: [] -> y: [1]").solve({{}}).output("y") == Shape{1});
  std::initializer_list<std::int64_t> lengths{5, 6};
  EXPECT(Contract("x: [_, n]").solve({lengths}).size("n") == 6);
  static_assert(!std::is_convertible_v<double, shapes::Argument>);
  static_assert(!std::is_convertible_v<__int128, shapes::Argument>);
}

static void an_enumerator_is_a_size() {
  enum { kernel = 2 };
  auto solution = Contract("kernel, width -> y: [width - kernel + 1]").solve({kernel, 7});
  EXPECT(solution.size("kernel") == 2 && solution.output("y") == Shape{6});
}

// C++ has other ways to read braces, such as a count and a value. Which it tries depends on the
// types, and on how many there are.
template <class Number>
static void arrives_as_two(const Number &two) {
  EXPECT(Contract("a, b -> y: [a, b]").solve({two, 7}).output("y") == Shape{2, 7});
  EXPECT(Contract("a, b -> y: [a, b]").solve({7, two}).output("y") == Shape{7, 2});
  EXPECT(Contract("a, x: [b] -> y: [a, b]").solve({two, {7}}).output("y") == Shape{2, 7});
  EXPECT(Contract("a").solve({two}).size("a") == 2);

  Contract any_shape("x: [*all]");
  EXPECT(any_shape.solve({{two}}).group("all") == Shape{2});
  EXPECT(any_shape.solve({{two, 7}}).group("all") == Shape{2, 7});
  EXPECT(any_shape.solve({{7, two, two}}).group("all") == Shape{7, 2, 2});
}

template <class... Numbers>
static void each_arrives_as_two() {
  (arrives_as_two(static_cast<Numbers>(2)), ...);
}

static void every_kind_of_integer_arrives_as_written() {
  enum Plain { plain = 2 };
  enum Wide : std::uint64_t { wide = 2 };
  each_arrives_as_two<signed char, short, int, long, long long, unsigned char, unsigned short,
                      unsigned, unsigned long, unsigned long long, Plain, Wide>();
  arrives_as_two(std::integral_constant<std::size_t, 2>());
}

static void a_mismatch_names_the_arguments() {
  Mismatch mismatch = refusal("x: [n, k], mask: [_], w: [k, n]", {{2, 3}, {9}, {2, 3}});
  EXPECT(mismatch.arguments == Strings{"x", "w"});
  EXPECT(mismatch.problems.size() == 2 && mismatch.problems[1].arguments == Strings{"x", "w"});
  EXPECT(std::string(mismatch.what()) ==
         "w axis 0 is 2, but must be k (k = 3 from x axis 1)\n"
         "w axis 1 is 3, but must be n (n = 2 from x axis 0)");
}

static void every_cause_arrives() {
  const auto largest = std::numeric_limits<std::int64_t>::max();
  auto cause = [](const Mismatch &mismatch) { return mismatch.problems.at(0).cause; };
  EXPECT(cause(refusal("n", {})) == Cause::wrong_count);
  EXPECT(cause(refusal("n", {{1}})) == Cause::wrong_kind);
  EXPECT(cause(refusal("x: [n]", {{1, 2}})) == Cause::wrong_rank);
  EXPECT(cause(refusal("n", {std::numeric_limits<std::size_t>::max()})) == Cause::negative);
  EXPECT(cause(refusal("x: [n, n]", {{1, 2}})) == Cause::disagreement);
  EXPECT(cause(refusal("x: [2*n]", {{7}})) == Cause::no_solution);
  EXPECT(cause(refusal("x: [a, a*b]", {{0, 0}})) == Cause::undetermined);
  EXPECT(cause(refusal("n -> y: [n/2]", {7})) == Cause::uneven_division);
  EXPECT(cause(refusal("n -> y: [2/n]", {0})) == Cause::division_by_zero);
  EXPECT(cause(refusal("n -> y: [n + 1]", {largest})) == Cause::overflow);
}

static const char *const collate =
    "xs: n of [~t, d], tags: n of [~t] -> padded: [n, max(t), d], packed: [sum(t), d]";

static void a_list_is_built_at_run_time() {
  ShapeList xs, tags;
  for (std::int64_t t : {5, 0, 9}) {
    xs.push_back({t, 80});
    tags.push_back({t});
  }

  Contract contract(collate);
  Solution solution = contract.solve({xs, tags});
  EXPECT(contract.ragged_names() == Strings{"t"} && solution.ragged("t") == Shape{5, 0, 9});
  EXPECT(solution.output("padded") == Shape{3, 9, 80});
  EXPECT(solution.output("packed") == Shape{14, 80});
  thrown_by<std::out_of_range>([&] { solution.ragged("n"); });
}

static void only_a_shape_list_is_a_list() {
  Contract count("xs: n of [...]");
  EXPECT(count.solve({ShapeList{}}).size("n") == 0);
  EXPECT(count.solve({ShapeList{{}}}).size("n") == 1);
  EXPECT(count.solve({ShapeList{{}, {2, 3}}}).size("n") == 2);
  EXPECT(refusal("xs: n of [...]", {{}}).problems.at(0).cause == Cause::wrong_kind);
  EXPECT(refusal("x: [...]", {ShapeList{}}).problems.at(0).cause == Cause::wrong_kind);
  EXPECT(Contract("x: [n]").solve({{{8}}}).size("n") == 8);
}

static void shapes_and_lists_are_written_out_or_already_held() {
  Contract list("xs: n of [~t, d]"), array("x: [t, d]");
  int v = 2;
  EXPECT(list.solve({ShapeList{{v, 80}}}).ragged("t") == Shape{2});
  EXPECT(array.solve({Shape{v, 3}}).size("t") == 2);

  std::vector<std::int64_t> shape{2, 3};
  std::vector<std::vector<std::int64_t>> items{shape};
  EXPECT(list.solve({items}).ragged("t") == Shape{2} && array.solve({shape}).size("t") == 2);
}

static void a_problem_gives_the_items_to_drop() {
  ShapeList xs{{5, 80}, {0, 80}, {9, 80}};
  auto problems = refusal(collate, {xs, ShapeList{{9}, {0}, {5}}}).problems;
  EXPECT(problems.size() == 1 && problems[0].arguments == Strings{"xs", "tags"});
  EXPECT(problems[0].list == "tags" && problems[0].positions == Positions{0, 2});

  problems = refusal(collate, {xs, ShapeList{{5}, {9}}}).problems;
  EXPECT(problems.size() == 1 && problems[0].arguments == Strings{"xs", "tags"});
  EXPECT(problems[0].list.empty() && problems[0].positions.empty());
}

// Returns items that are each made from their position.
template <class Make>
static ShapeList long_list(Make make, std::int64_t count = 100000) {
  ShapeList items;
  for (std::int64_t at = 0; at < count; ++at) items.push_back(make(at));
  return items;
}

// Work for every pair of items would take minutes.
template <class Call>
static auto promptly(Call call, double seconds = 1) {
  std::clock_t start = std::clock();
  auto result = call();
  EXPECT(std::clock() - start < seconds * CLOCKS_PER_SEC);
  return result;
}

static void a_long_list_makes_one_answer_or_one_line() {
  const char *signature = "xs: n of [~t, d] -> y: [sum(t), d]";
  ShapeList xs = long_list([](auto at) { return Shape{at, 80}; });
  Solution solution = promptly([&] { return Contract(signature).solve({xs}); });
  EXPECT(solution.output("y") == Shape{4999950000, 80});

  xs[0] = {0, 81};
  Positions others(99999);
  std::iota(others.begin(), others.end(), 1);
  Mismatch mismatch = promptly([&] { return refusal(signature, {xs}); });
  EXPECT(mismatch.problems.size() == 1 && mismatch.problems[0].cause == Cause::disagreement);
  EXPECT(mismatch.problems[0].positions == others);
  EXPECT(std::string(mismatch.what()) ==
         "xs item 1 axis 1 is 80, but must be d (d = 81 from xs item 0 axis 1); "
         "99999 items fail like this");
}

static void no_item_costs_more_in_a_long_list() {
  auto count_of = [](const char *signature, auto make) {
    ShapeList items = long_list(make);
    auto problems = promptly([&] { return refusal(signature, {items}); }).problems;
    EXPECT(problems.size() == 1);
    return problems[0].positions.size();
  };

  auto pair = [](auto at) { return Shape{at, 1}; };
  EXPECT(count_of("xs: _ of [~t, sum(t) + max(t) - ~t]", pair) == 100000);
  EXPECT(count_of("xs: _ of [~t, 2 * ~t * k]", pair) == 100000);
  EXPECT(count_of("xs: _ of [~t, #k * 2]", pair) == 0);  // No item determines k.
  EXPECT(count_of("xs: _ of [_]", pair) == 100000);
  EXPECT(count_of("xs: _ of [#*b]", [](auto at) { return Shape{at < 50000 ? 1 : at}; }) == 49999);
}

static void a_long_list_is_rounded_item_by_item() {
  ShapeList wave = long_list([](auto at) { return Shape{at}; });
  ShapeList mel = long_list([](auto at) { return Shape{at / 160 + 1, 80}; });
  const char *signature = "wave: n of [~s], mel: n of [floor(~s / hop) + 1, 80]";
  EXPECT(promptly([&] { return Contract(signature).solve({wave, mel}); }).size("hop") == 160);

  mel[99999][0] += 1;
  auto problems = promptly([&] { return refusal(signature, {wave, mel}); }).problems;
  EXPECT(problems.size() == 1 && problems[0].positions == Positions{99999});
}

static void a_long_padded_list_takes_seconds_at_most() {
  ShapeList wave = long_list([](auto at) { return Shape{160000 + at}; });
  ShapeList frames = long_list([&](auto at) { return Shape{(wave[at][0] + 511) / 512}; });
  ShapeList padded = long_list([&](auto at) { return Shape{frames[at][0] * 512}; });

  auto solve = [](const char *signature, const std::vector<shapes::Argument> &arguments) {
    Solution solution = promptly([&] { return Contract(signature).solve(arguments); }, 5);
    return Shape{solution.size("n"), solution.size("block")};
  };
  EXPECT(solve("wave: n of [~s], padded: n of [ceil(~s / block) * block], "
               "frames: n of [ceil(~s / block)]",
               {wave, padded, frames}) == Shape{100000, 512});
  EXPECT(solve("wave: n of [~s], frames: n of [ceil(~s / block)], "
               "padded: n of [ceil(~s / block) * block]",
               {wave, frames, padded}) == Shape{100000, 512});

  Positions uneven;
  for (std::size_t at = 0; at < wave.size(); ++at) {
    if (wave[at][0] % 512 != 0) uneven.push_back(at);
  }

  const char *signature = "wave: n of [~s], padded: n of [ceil(~s / block) * block]";
  auto problems = promptly([&] { return refusal(signature, {padded, wave}); }, 5).problems;
  EXPECT(problems.size() == 1 && problems[0].cause == Cause::no_solution);
  EXPECT(problems[0].arguments == Strings{"wave", "padded"});
  EXPECT(problems[0].positions == uneven && uneven.size() == 99805);

  problems = promptly([&] { return refusal(signature, {wave, padded}); }, 5).problems;
  EXPECT(problems.size() == 1 && problems[0].cause == Cause::undetermined);
  EXPECT(problems[0].message.find("block isn't determined") == 0 && problems[0].positions.empty());
}

// Each list has recordings of 10 seconds to an hour, in no order, and gets 100 µs for each.
static void any_padding_to_any_block_is_prompt() {
  std::mt19937_64 random(1);
  for (std::string formula : {"ceil(s / block) * block", "block * floor(s / block)",
                              "floor((s + block - 1) / block) * block",
                              "(floor(s / block) + 1) * block",
                              "ceil(s / (2 * block)) * 2 * block",
                              "ceil((s - 400) / block) * block + 400"}) {
    Contract pad("s, block -> y: [" + formula + "]");
    std::string signature =
        "wave: n of [~s], padded: n of [" + formula.insert(formula.find('s'), "~") + "]";

    for (std::int64_t block : {1, 441, 509, 4096}) {
      ShapeList wave =
          long_list([&](auto) { return Shape(1, 160000 + random() % 57440000); }, 3000);
      ShapeList padded =
          long_list([&](auto at) { return pad.solve({wave[at][0], block}).output("y"); }, 3000);
      auto cause_of = [&](const ShapeList &first, const ShapeList &second) {
        auto call = [&] { return refusal(signature.c_str(), {first, second}); };
        return promptly(call, 0.3).problems.at(0).cause;
      };

      EXPECT(cause_of(wave, padded) == Cause::undetermined);
      EXPECT(wave == padded || cause_of(padded, wave) == Cause::no_solution);
    }
  }
}

static void a_long_list_of_unfolded_images_is_prompt() {
  const char *signature =
      "xs: n of [c, ~h, ~w], cols: n of [(~h - k + 1) * (~w - k + 1), c * k * k]";
  ShapeList xs = long_list([](auto at) { return Shape{3, 480, 640 + at}; });
  ShapeList cols = long_list([](auto at) { return Shape{478 * (638 + at), 27}; });
  Solution solution = promptly([&] { return Contract(signature).solve({xs, cols}); }, 0.5);
  EXPECT(solution.size("c") == 3 && solution.size("k") == 3);

  Positions all(100000);
  std::iota(all.begin(), all.end(), 0);
  xs.assign(100000, {3, 480, 640});
  cols.assign(100000, {27, 304964});
  auto problems = refusal(signature, {xs, cols}).problems;
  EXPECT(problems.size() == 2);
  for (int axis : {0, 1}) {
    EXPECT(problems[axis].cause == Cause::no_solution && problems[axis].positions == all);
    EXPECT(problems[axis].message.find("cols item 0 axis " + std::to_string(axis)) == 0);
  }
}

static void no_slow_list_holds_up_a_size_that_another_gives() {
  using List = std::pair<std::string, ShapeList>;
  auto list = [](std::string text, auto make) {
    return List{text, long_list([&](auto at) { return make(160000 + at); }, 20000)};
  };

  // With k = 512, each of these has several answers for every item, and is slow to show it.
  const std::vector<List> slow{
      list("a: n of [~s, (~s - k) * (~s - k)]",
           [](auto s) { return Shape{s, (s - 512) * (s - 512)}; }),
      list("b: n of [floor(~s / (k * 1000))]", [](auto) { return Shape{0}; }),
      list("c: n of [ceil(~s / k) * k + floor(1 / k)]",
           [](auto s) { return Shape{(s + 511) / 512 * 512}; })};

  // The first item of each of these gives k, though the last has to give another size first.
  for (const List &quick :
       {list("d: n of [k * k]", [](auto) { return Shape{512 * 512}; }),
        list("d: n of [ceil(~s / k)]", [](auto s) { return Shape{(s + 511) / 512}; }),
        list("d: n of [m * k, m + 1]", [](auto) { return Shape{3 * 512, 4}; })}) {
    std::vector<int> order{0, 1, 2, 3};
    do {
      std::string signature = "n";
      std::vector<shapes::Argument> arguments{20000};
      for (int at : order) {
        const List &each = at < 3 ? slow[at] : quick;
        signature += ", " + each.first;
        arguments.push_back(each.second);
      }
      EXPECT(promptly([&] { return Contract(signature).solve(arguments); }, 0.1).size("k") == 512);
    } while (std::next_permutation(order.begin(), order.end()));
  }
}

static void a_bad_signature_throws() {
  auto error = [](std::string_view text) {
    return std::string(thrown_by<shapes::SignatureError>([&] { Contract{text}; }).what());
  };
  EXPECT(error("x: [n") == "line 1, column 6: expected , or ]");
  EXPECT(error({}) == "line 1, column 1: expected an argument's name");
  EXPECT(error("x: [\xff]") == "the signature isn't valid UTF-8");
}

static void depth_and_rank_have_no_limit() {
  const std::size_t count = 200000;
  std::string formula;
  for (std::size_t level = 0; level < count; ++level) formula += "(n + ";
  formula += "0" + std::string(count, ')');

  Shape shape(count, 1);
  shape.push_back(3 * count);
  auto solution = Contract("x: [*b, " + formula + "] -> y: [n, *b]").solve({shape});
  EXPECT(solution.size("n") == 3 && solution.output("y").size() == count + 1);
}

static void a_deep_formula_is_rounded_too() {
  const std::int64_t count = 200000;
  std::string sum, halves;
  for (std::int64_t level = 0; level < count; ++level) sum += "(1 + ";
  sum += "n" + std::string(count, ')');
  EXPECT(Contract("x: [floor(" + sum + " / 1)]").solve({{count + 3}}).size("n") == 3);

  for (int level = 0; level < 20000; ++level) halves += "ceil(";
  halves += "n";
  for (int level = 0; level < 20000; ++level) halves += " / 2)";
  EXPECT(Contract("x: [" + halves + "]").solve({{0}}).size("n") == 0);
}

static void a_high_power_is_solved_promptly() {
  std::string formula = "(n - k)";
  for (int power = 1; power < 80; ++power) formula += " * (n - k)";

  const std::int64_t k = std::int64_t{1} << 62;
  std::clock_t start = std::clock();
  EXPECT(Contract("x: [" + formula + "], k").solve({{0}, k}).size("n") == k);
  EXPECT(std::clock() - start < 15 * CLOCKS_PER_SEC);
}

static void threads_share_a_contract() {
  const Contract contract("x: [h*d], h -> y: [d]");
  std::atomic<int> right_answers{0};
  std::vector<std::thread> threads;
  for (std::int64_t h = 2; h < 6; ++h) {
    threads.emplace_back([&, h] {
      for (std::int64_t d = 0; d < 2000; ++d) {
        auto mismatch = thrown_by<Mismatch>([&] { contract.solve({{h * d + 1}, h}); });
        bool is_solved = contract.solve({{h * d}, h}).output("y") == Shape{d};
        right_answers += is_solved && mismatch.arguments == Strings{"x", "h"};
      }
    });
  }
  for (auto &thread : threads) thread.join();
  EXPECT(right_answers == 8000);
}

static void threads_share_a_list() {
  const Contract contract(collate);
  const std::vector<shapes::Argument> arguments{ShapeList{{5, 80}, {9, 80}}, ShapeList{{5}, {9}}};
  std::atomic<int> right_answers{0};
  std::vector<std::thread> threads;
  for (int each = 0; each < 4; ++each) {
    threads.emplace_back([&] {
      for (int call = 0; call < 2000; ++call) {
        right_answers += contract.solve(arguments).ragged("t") == Shape{5, 9};
      }
    });
  }
  for (auto &thread : threads) thread.join();
  EXPECT(right_answers == 8000);
}

int main() {
  a_solution_outlives_its_contract();
  a_moved_from_contract_throws();
  a_moved_from_solution_throws();
  every_method_of_a_contract_survives_any_moves();
  every_method_of_a_solution_survives_any_moves();
  a_contract_describes_itself();
  a_group_has_any_rank();
  braces_make_a_shape();
  an_enumerator_is_a_size();
  every_kind_of_integer_arrives_as_written();
  a_mismatch_names_the_arguments();
  every_cause_arrives();
  a_list_is_built_at_run_time();
  only_a_shape_list_is_a_list();
  shapes_and_lists_are_written_out_or_already_held();
  a_problem_gives_the_items_to_drop();
  a_long_list_makes_one_answer_or_one_line();
  no_item_costs_more_in_a_long_list();
  a_long_list_is_rounded_item_by_item();
  any_padding_to_any_block_is_prompt();
  a_long_padded_list_takes_seconds_at_most();
  no_slow_list_holds_up_a_size_that_another_gives();
  a_long_list_of_unfolded_images_is_prompt();
  a_bad_signature_throws();
  depth_and_rank_have_no_limit();
  a_deep_formula_is_rounded_too();
  a_high_power_is_solved_promptly();
  threads_share_a_contract();
  threads_share_a_list();
  std::cout << "The C++ tests passed.\n";
}
