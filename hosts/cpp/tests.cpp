// Tests the C++ interface, and that the library suits a C++ caller's stack and threads.
#include <atomic>
#include <iostream>
#include <limits>
#include <optional>
#include <thread>

#include "testing.hpp"

static void a_solution_outlives_its_contract() {
  auto solution = Contract("x: [t, h*d], h -> y: [h, t, d], loss: []").solve({{10, 512}, 8});
  EXPECT(solution.size("d") == 64);
  EXPECT(solution.output("y") == Shape{8, 10, 64});
  EXPECT(solution.output("loss").empty());
  thrown_by<std::out_of_range>([&] { solution.size("y"); });
}

// Mismatch and std::out_of_range are logic errors too, so it's the message that tells.
template <class Action>
static bool says_moved_from(Action action) {
  std::string message = thrown_by<std::logic_error>(action).what();
  return message.find("was moved from") != std::string::npos;
}

// Runs every sequence of three copies and moves between two variables, and from each to itself.
// Afterward, each has to hold the value that it was last given, or else say that it was moved from.
// `check` gets a variable and the position in `values` of what it should hold, if anything.
template <class Value, class Check>
static void try_copies_and_moves(const std::vector<Value> &values, Check check) {
  static_assert(std::is_nothrow_move_constructible_v<Value>);
  static_assert(std::is_nothrow_move_assignable_v<Value>);

  for (int sequence = 0; sequence < 16 * 16 * 16; ++sequence) {
    std::vector<Value> variables = values;
    std::optional<int> held[] = {0, 1};
    for (int step : {sequence % 16, sequence / 16 % 16, sequence / 256}) {
      int from = step & 1, to = step >> 1 & 1;
      bool moves = step & 4, constructs = step & 8;
      Value &source = variables[from];
      if (constructs) {
        variables[to] = moves ? Value(std::move(source)) : Value(source);
      } else if (moves) {
        variables[to] = std::move(source);
      } else {
        variables[to] = source;
      }
      held[to] = moves ? std::exchange(held[from], std::nullopt) : held[from];
    }
    for (int at : {0, 1}) check(variables[at], held[at]);
  }
}

static void every_method_of_a_contract_survives_any_moves() {
  const std::vector<Contract> contracts{Contract("x: [*b, n], xs: _ of [~t] -> y: [n]"),
                                        Contract("w: [*c, m], ws: _ of [~u] -> z: [m]")};
  try_copies_and_moves(contracts, [&](const Contract &contract, std::optional<int> held) {
    auto check = [&](auto call) {
      EXPECT(held ? call(contract) == call(contracts[*held])
                  : says_moved_from([&] { call(contract); }));
    };
    check([&](const Contract &each) {
      return each.solve({{2, 3}, ShapeList{{4}}}).size(held == 0 ? "n" : "m");
    });
    check([](const Contract &each) { return each.input_names(); });
    check([](const Contract &each) { return each.size_names(); });
    check([](const Contract &each) { return each.group_names(); });
    check([](const Contract &each) { return each.ragged_names(); });
    check([](const Contract &each) { return each.output_names(); });
    check([](const Contract &each) { return each.solving_order(); });
  });
}

static void every_method_of_a_solution_survives_any_moves() {
  const Contract contract("x: [*b, n], xs: _ of [~t] -> y: [n, *b]");
  const std::vector<Solution> solutions{contract.solve({{2, 3}, ShapeList{{7}}}),
                                        contract.solve({{4, 5, 6}, ShapeList{{8}, {9}}})};
  try_copies_and_moves(solutions, [&](const Solution &solution, std::optional<int> held) {
    auto check = [&](auto call) {
      EXPECT(held ? call(solution) == call(solutions[*held])
                  : says_moved_from([&] { call(solution); }));
    };
    check([](const Solution &each) { return each.size("n"); });
    check([](const Solution &each) { return each.group("b"); });
    check([](const Solution &each) { return each.ragged("t"); });
    check([](const Solution &each) { return each.output("y"); });
  });
}

static void a_contract_describes_itself() {
  Contract contract("x: [h*d], h -> y: [d]");
  EXPECT(contract.input_names() == Strings{"x", "h"});
  EXPECT(contract.size_names() == Strings{"h", "d"});
  EXPECT(contract.output_names() == Strings{"y"});
  EXPECT(contract.solving_order() == Strings{"h from argument h", "d from x axis 0"});
}

static void a_group_has_any_rank() {
  Contract contract("x: [*batch, d] -> y: [*batch]");
  EXPECT(contract.group_names() == Strings{"batch"});
  EXPECT(contract.solve({{4, 2, 9}}).group("batch") == Shape{4, 2});
  EXPECT(contract.solve({{9}}).output("y").empty());
}

static void braces_make_a_shape() {
  EXPECT(Contract("x: [n]").solve({{5}}).size("n") == 5);
  EXPECT(Contract("n").solve({0}).size("n") == 0);
  EXPECT(Contract("x: [] -> y: [1]").solve({{}}).output("y") == Shape{1});
  std::initializer_list<std::int64_t> lengths{5, 6};
  EXPECT(Contract("x: [_, n]").solve({lengths}).size("n") == 6);
  static_assert(!std::is_convertible_v<double, shapes::Argument>);
  static_assert(!std::is_convertible_v<__int128, shapes::Argument>);
}

static void an_enumerator_is_a_size() {
  enum { kernel = 2 };
  auto solution = Contract("kernel, width -> y: [width - kernel + 1]").solve({kernel, 7});
  EXPECT(solution.size("kernel") == 2 && solution.output("y") == Shape{6});
}

// C++ has other ways to read braces, such as a count and a value. Which it tries depends on the
// types, and on how many there are.
template <class Number>
static void arrives_as_two(const Number &two) {
  EXPECT(Contract("a, b -> y: [a, b]").solve({two, 7}).output("y") == Shape{2, 7});
  EXPECT(Contract("a, b -> y: [a, b]").solve({7, two}).output("y") == Shape{7, 2});
  EXPECT(Contract("a, x: [b] -> y: [a, b]").solve({two, {7}}).output("y") == Shape{2, 7});
  EXPECT(Contract("a").solve({two}).size("a") == 2);

  Contract any_shape("x: [*all]");
  EXPECT(any_shape.solve({{two}}).group("all") == Shape{2});
  EXPECT(any_shape.solve({{two, 7}}).group("all") == Shape{2, 7});
  EXPECT(any_shape.solve({{7, two, two}}).group("all") == Shape{7, 2, 2});
}

template <class... Numbers>
static void each_arrives_as_two() {
  (arrives_as_two(static_cast<Numbers>(2)), ...);
}

static void every_kind_of_integer_arrives_as_written() {
  enum Plain { plain = 2 };
  enum Wide : std::uint64_t { wide = 2 };
  each_arrives_as_two<signed char, short, int, long, long long, unsigned char, unsigned short,
                      unsigned, unsigned long, unsigned long long, Plain, Wide>();
  arrives_as_two(std::integral_constant<std::size_t, 2>());
}

static void a_mismatch_names_the_arguments() {
  Mismatch mismatch = refusal("x: [n, k], mask: [_], w: [k, n]", {{2, 3}, {9}, {2, 3}});
  EXPECT(mismatch.arguments == Strings{"x", "w"});
  EXPECT(mismatch.problems.size() == 2 && mismatch.problems[1].arguments == Strings{"x", "w"});
  EXPECT(std::string(mismatch.what()) ==
         "w axis 0 is 2, but must be k (k = 3 from x axis 1)\n"
         "w axis 1 is 3, but must be n (n = 2 from x axis 0)");
}

static void every_cause_arrives() {
  const auto largest = std::numeric_limits<std::int64_t>::max();
  auto cause = [](const Mismatch &mismatch) { return mismatch.problems.at(0).cause; };
  EXPECT(cause(refusal("n", {})) == Cause::wrong_count);
  EXPECT(cause(refusal("n", {{1}})) == Cause::wrong_kind);
  EXPECT(cause(refusal("x: [n]", {{1, 2}})) == Cause::wrong_rank);
  EXPECT(cause(refusal("n", {std::numeric_limits<std::size_t>::max()})) == Cause::negative);
  EXPECT(cause(refusal("x: [n, n]", {{1, 2}})) == Cause::disagreement);
  EXPECT(cause(refusal("x: [2*n]", {{7}})) == Cause::no_solution);
  EXPECT(cause(refusal("x: [a, a*b]", {{0, 0}})) == Cause::undetermined);
  EXPECT(cause(refusal("n -> y: [n/2]", {7})) == Cause::uneven_division);
  EXPECT(cause(refusal("n -> y: [2/n]", {0})) == Cause::division_by_zero);
  EXPECT(cause(refusal("n -> y: [n + 1]", {largest})) == Cause::overflow);
}

static const char *const collate =
    "xs: n of [~t, d], tags: n of [~t] -> padded: [n, max(t), d], packed: [sum(t), d]";

static void a_list_is_built_at_run_time() {
  ShapeList xs, tags;
  for (std::int64_t t : {5, 0, 9}) {
    xs.push_back({t, 80});
    tags.push_back({t});
  }

  Contract contract(collate);
  Solution solution = contract.solve({xs, tags});
  EXPECT(contract.ragged_names() == Strings{"t"} && solution.ragged("t") == Shape{5, 0, 9});
  EXPECT(solution.output("padded") == Shape{3, 9, 80});
  EXPECT(solution.output("packed") == Shape{14, 80});
  thrown_by<std::out_of_range>([&] { solution.ragged("n"); });
}

static void only_a_shape_list_is_a_list() {
  Contract count("xs: n of [...]");
  EXPECT(count.solve({ShapeList{}}).size("n") == 0);
  EXPECT(count.solve({ShapeList{{}}}).size("n") == 1);
  EXPECT(count.solve({ShapeList{{}, {2, 3}}}).size("n") == 2);
  EXPECT(refusal("xs: n of [...]", {{}}).problems.at(0).cause == Cause::wrong_kind);
  EXPECT(refusal("x: [...]", {ShapeList{}}).problems.at(0).cause == Cause::wrong_kind);
  EXPECT(Contract("x: [n]").solve({{{8}}}).size("n") == 8);
}

static void shapes_and_lists_are_written_out_or_already_held() {
  Contract list("xs: n of [~t, d]"), array("x: [t, d]");
  int v = 2;
  EXPECT(list.solve({ShapeList{{v, 80}}}).ragged("t") == Shape{2});
  EXPECT(array.solve({Shape{v, 3}}).size("t") == 2);

  std::vector<std::int64_t> shape{2, 3};
  std::vector<std::vector<std::int64_t>> items{shape};
  EXPECT(list.solve({items}).ragged("t") == Shape{2} && array.solve({shape}).size("t") == 2);
}

static void a_problem_gives_the_items_to_drop() {
  ShapeList xs{{5, 80}, {0, 80}, {9, 80}};
  auto problems = refusal(collate, {xs, ShapeList{{9}, {0}, {5}}}).problems;
  EXPECT(problems.size() == 1 && problems[0].arguments == Strings{"xs", "tags"});
  EXPECT(problems[0].list == "tags" && problems[0].positions == Positions{0, 2});

  problems = refusal(collate, {xs, ShapeList{{5}, {9}}}).problems;
  EXPECT(problems.size() == 1 && problems[0].arguments == Strings{"xs", "tags"});
  EXPECT(problems[0].list.empty() && problems[0].positions.empty());
}

static void a_bad_signature_throws() {
  auto error = [](std::string_view text) {
    return std::string(thrown_by<shapes::SignatureError>([&] { Contract{text}; }).what());
  };
  EXPECT(error("x: [n") == "line 1, column 6: expected , or ]");
  EXPECT(error({}) == "line 1, column 1: expected an argument's name");
  EXPECT(error("x: [\xff]") == "the signature isn't valid UTF-8");
}

static void depth_and_rank_have_no_limit() {
  const std::size_t count = 200000;
  std::string formula;
  for (std::size_t level = 0; level < count; ++level) formula += "(n + ";
  formula += "0" + std::string(count, ')');

  Shape shape(count, 1);
  shape.push_back(3 * count);
  auto solution = Contract("x: [*b, " + formula + "] -> y: [n, *b]").solve({shape});
  EXPECT(solution.size("n") == 3 && solution.output("y").size() == count + 1);
}

static void a_deep_formula_is_rounded_too() {
  const std::int64_t count = 200000;
  std::string sum, halves;
  for (std::int64_t level = 0; level < count; ++level) sum += "(1 + ";
  sum += "n" + std::string(count, ')');
  EXPECT(Contract("x: [floor(" + sum + " / 1)]").solve({{count + 3}}).size("n") == 3);

  for (int level = 0; level < 20000; ++level) halves += "ceil(";
  halves += "n";
  for (int level = 0; level < 20000; ++level) halves += " / 2)";
  EXPECT(Contract("x: [" + halves + "]").solve({{0}}).size("n") == 0);
}

static void threads_share_a_contract() {
  const Contract contract("x: [h*d], h -> y: [d]");
  std::atomic<int> right_answers{0};
  std::vector<std::thread> threads;
  for (std::int64_t h = 2; h < 6; ++h) {
    threads.emplace_back([&, h] {
      for (std::int64_t d = 0; d < 2000; ++d) {
        auto mismatch = thrown_by<Mismatch>([&] { contract.solve({{h * d + 1}, h}); });
        bool is_solved = contract.solve({{h * d}, h}).output("y") == Shape{d};
        right_answers += is_solved && mismatch.arguments == Strings{"x", "h"};
      }
    });
  }
  for (auto &thread : threads) thread.join();
  EXPECT(right_answers == 8000);
}

static void threads_share_a_list() {
  const Contract contract(collate);
  const std::vector<shapes::Argument> arguments{ShapeList{{5, 80}, {9, 80}}, ShapeList{{5}, {9}}};
  std::atomic<int> right_answers{0};
  std::vector<std::thread> threads;
  for (int each = 0; each < 4; ++each) {
    threads.emplace_back([&] {
      for (int call = 0; call < 2000; ++call) {
        right_answers += contract.solve(arguments).ragged("t") == Shape{5, 9};
      }
    });
  }
  for (auto &thread : threads) thread.join();
  EXPECT(right_answers == 8000);
}

int main() {
  a_solution_outlives_its_contract();
  every_method_of_a_contract_survives_any_moves();
  every_method_of_a_solution_survives_any_moves();
  a_contract_describes_itself();
  a_group_has_any_rank();
  braces_make_a_shape();
  an_enumerator_is_a_size();
  every_kind_of_integer_arrives_as_written();
  a_mismatch_names_the_arguments();
  every_cause_arrives();
  a_list_is_built_at_run_time();
  only_a_shape_list_is_a_list();
  shapes_and_lists_are_written_out_or_already_held();
  a_problem_gives_the_items_to_drop();
  a_bad_signature_throws();
  depth_and_rank_have_no_limit();
  a_deep_formula_is_rounded_too();
  threads_share_a_contract();
  threads_share_a_list();
  std::cout << "The C++ tests passed.\n";
}
