// The C++17 interface of the shapes library. It owns what the C interface returns, and turns its
// failures into exceptions. All the decisions are made in the library.
#ifndef SHAPES_HPP
#define SHAPES_HPP

#include <algorithm>
#include <cstdint>
#include <initializer_list>
#include <memory>
#include <new>
#include <stdexcept>
#include <string>
#include <string_view>
#include <type_traits>
#include <utility>
#include <vector>

#include "shapes.h"

// The braces of `Shape{v, 3}` are std::vector's. C++ forbids them to lose a fraction, but gcc would
// only warn. This has to stay in force after the header, since that's where the calls are.
#ifdef __GNUC__
#pragma GCC diagnostic error "-Wnarrowing"
#endif

namespace shapes {

using Shape = std::vector<std::int64_t>;

// What a caller passes for an input such as `xs: n of [h, w]`.
using ShapeList = std::vector<Shape>;

namespace detail {

// Whether a number is an integer of up to 64 bits. The + turns an enumerator or an
// integral_constant into the integer that it stands for.
template <class Number, class Value = decltype(+std::declval<Number>())>
constexpr bool is_integer = std::is_integral_v<Value> && sizeof(Value) <= 8;

template <class Number>
using IfNumber = std::enable_if_t<std::is_convertible_v<Number, std::int64_t>, int>;

template <class Number>
using IfInteger = std::enable_if_t<is_integer<Number>, IfNumber<Number>>;

template <class Number>
using IfOtherNumber = std::enable_if_t<!is_integer<Number>, IfNumber<Number>>;

// One length between braces. With a plain int64_t there, gcc would only warn of a fraction.
struct Length {
  template <class Number, IfInteger<Number> = 0>
  Length(Number number) : value(static_cast<std::int64_t>(number)) {}

  template <class Number, IfOtherNumber<Number> = 0>
  Length(Number) = delete;

  std::int64_t value;
};

}  // namespace detail

// An array's shape, such as `{2, 3}`, a size, such as `8`, or a ShapeList. So `{8}` is a shape.
// Only integers of up to 64 bits are accepted, so that neither 2.5 nor 2^64 + 2 is taken for 2.
class Argument {
 public:
  Argument(Shape shape = {}) : shape_(std::move(shape)) {}

  Argument(std::initializer_list<detail::Length> lengths) {
    shape_.reserve(lengths.size());
    for (detail::Length length : lengths) shape_.push_back(length.value);
  }

  // Takes a list that the caller already has. It's a template so that braces never choose it.
  template <class List,
            class = std::enable_if_t<std::is_same_v<List, std::initializer_list<std::int64_t>>>>
  Argument(List lengths) : shape_(lengths) {}

  // Braces never choose this either, since `{{8}}` and `{}` already mean shapes.
  template <class List, std::enable_if_t<std::is_same_v<List, ShapeList>, int> = 0>
  Argument(List items) : items_(std::move(items)), kind_(shapes_Argument_list) {}

  template <class Number, detail::IfInteger<Number> = 0>
  Argument(Number size) : size_(static_cast<std::int64_t>(size)), kind_(shapes_Argument_size) {}

  // If this or Length's were just left out, `solve({size, 3})` would compile as std::vector's
  // (count, value).
  template <class Number, detail::IfOtherNumber<Number> = 0>
  Argument(Number) = delete;

 private:
  friend class Contract;

  // A list is borrowed through views of its items, which are added to `views`. That needs room for
  // them already, so that earlier ones don't move.
  shapes_Argument borrow(std::vector<shapes_IntList> &views) const {
    shapes_Argument argument{};
    argument.kind = kind_;
    if (kind_ == shapes_Argument_size) {
      argument.size = size_;
    } else if (kind_ == shapes_Argument_list) {
      argument.list = {views.data() + views.size(), items_.size()};
      for (const Shape &item : items_) {
        // The library only reads these, and a capacity of 0 says that it doesn't own them.
        views.push_back({const_cast<std::int64_t *>(item.data()), item.size(), 0});
      }
    } else {
      argument.shape = {shape_.data(), shape_.size()};
    }
    return argument;
  }

  Shape shape_;
  ShapeList items_;
  std::int64_t size_ = 0;
  std::uint8_t kind_ = shapes_Argument_shape;
};

// shapes.h says what each of these means.
enum class Cause {
  wrong_count = shapes_Cause_wrong_count,
  wrong_kind = shapes_Cause_wrong_kind,
  wrong_rank = shapes_Cause_wrong_rank,
  negative = shapes_Cause_negative,
  disagreement = shapes_Cause_disagreement,
  no_solution = shapes_Cause_no_solution,
  undetermined = shapes_Cause_undetermined,
  uneven_division = shapes_Cause_uneven_division,
  division_by_zero = shapes_Cause_division_by_zero,
  overflow = shapes_Cause_overflow,
};

struct Problem {
  Cause cause;
  std::vector<std::string> arguments;  // The names of those to blame, in the signature's order.
  std::string message;

  // If the problem is with some of a list's items, these are the list's name and the positions of
  // all those items, from the first up. Otherwise they're empty.
  std::string list{};
  std::vector<std::size_t> positions{};
};

// Thrown when a signature can't be compiled.
struct SignatureError : std::invalid_argument {
  using std::invalid_argument::invalid_argument;
};

// Thrown when a call is refused. `what()` has a line for each problem.
struct Mismatch : std::invalid_argument {
  using std::invalid_argument::invalid_argument;

  std::vector<Problem> problems;
  std::vector<std::string> arguments;  // All that the problems blame.
};

namespace detail {

// Frees a value that the library made, at the end of a scope.
template <class Value>
using Guard = std::unique_ptr<Value, void (*)(Value *)>;

inline std::string to_string(const shapes_Text &text) { return {text.data, text.size}; }

inline Shape to_shape(const shapes_IntList &list) {
  return Shape(list.data, list.data + list.size);
}

inline std::vector<Shape> to_shapes(const shapes_IntListList &lists) {
  std::vector<Shape> shapes;
  shapes.reserve(lists.size);
  for (std::size_t at = 0; at < lists.size; ++at) shapes.push_back(to_shape(lists.data[at]));
  return shapes;
}

// Without this, a lack of memory or a bug in the library would abort the process.
inline void check(shapes_TryStatus status) {
  if (status == shapes_OUT_OF_MEMORY) throw std::bad_alloc();
  if (status != shapes_RETURNED) throw std::runtime_error(shapes_stopped());
}

template <class Getter>
std::vector<std::string> strings(Getter getter, const shapes_Contract &contract) {
  shapes_TextList list;
  check(getter(nullptr, &contract, &list));
  Guard<shapes_TextList> guard(&list, shapes_drop_TextList);

  std::vector<std::string> result;
  for (std::size_t at = 0; at < list.size; ++at) result.push_back(to_string(list.data[at]));
  return result;
}

// A shared pointer that throws if it's used after a move. Every method of a Contract or a Solution
// has to go through one, so none can forget to check.
template <class Value>
class Shared {
 public:
  Shared() = default;
  explicit Shared(std::shared_ptr<const Value> pointer) : pointer_(std::move(pointer)) {}

  const Value *get() const {
    if (!pointer_) throw std::logic_error("this Contract or Solution was moved from");
    return pointer_.get();
  }

  const Value *operator->() const { return get(); }

 private:
  std::shared_ptr<const Value> pointer_;
};

struct Names {
  std::vector<std::string> inputs, sizes, groups, outputs, ragged;
};

inline std::size_t position(const std::vector<std::string> &names, std::string_view name,
                            const char *kind) {
  auto found = std::find(names.begin(), names.end(), name);
  if (found != names.end()) return static_cast<std::size_t>(found - names.begin());
  throw std::out_of_range("the signature has no " + std::string(kind) + " " + std::string(name));
}

}  // namespace detail

// The answer to one call. A name that the signature doesn't have throws std::out_of_range.
// Once it has been moved from, every method throws std::logic_error until it's assigned a good one.
class Solution {
 public:
  Solution(const Solution &) = default;
  Solution(Solution &&) = default;

  // With the default, a Solution that's moved to itself would keep its names and lose its numbers.
  Solution &operator=(Solution other) noexcept {
    names_ = std::move(other.names_);
    sizes_ = std::move(other.sizes_);
    groups_ = std::move(other.groups_);
    outputs_ = std::move(other.outputs_);
    ragged_ = std::move(other.ragged_);
    return *this;
  }

  std::int64_t size(std::string_view name) const {
    return sizes_[detail::position(names_->sizes, name, "size")];
  }

  // Takes the group's name without its star.
  Shape group(std::string_view name) const {
    return groups_[detail::position(names_->groups, name, "group")];
  }

  // Takes a ragged length's name without its `~`, and returns its number for each item.
  std::vector<std::int64_t> ragged(std::string_view name) const {
    return ragged_[detail::position(names_->ragged, name, "ragged length")];
  }

  Shape output(std::string_view name) const {
    return outputs_[detail::position(names_->outputs, name, "output")];
  }

 private:
  friend class Contract;
  Solution() = default;

  detail::Shared<detail::Names> names_;
  std::vector<std::int64_t> sizes_;
  std::vector<Shape> groups_, outputs_, ragged_;
};

// A compiled signature. It's cheap to copy, and any number of threads may use it at once.
// Once it has been moved from, every method throws std::logic_error until it's assigned a good one.
class Contract {
 public:
  explicit Contract(std::string_view signature) {
    shapes_Bytes text{reinterpret_cast<const std::uint8_t *>(signature.data()), signature.size()};
    shapes_ContractOrSignatureError result;
    detail::check(shapes_try_compile(nullptr, text, &result));
    if (result.kind == shapes_ContractOrSignatureError_failed) {
      detail::Guard<shapes_SignatureError> guard(&result.failed, shapes_drop_SignatureError);
      throw SignatureError(detail::to_string(result.failed.message));
    }

    detail::Guard<shapes_Contract> guard(&result.ok, shapes_drop_Contract);
    auto *moved = new shapes_Contract(result.ok);
    guard.release();
    handle_ = detail::Shared<void>(std::shared_ptr<const void>(moved, [](shapes_Contract *owned) {
      shapes_drop_Contract(owned);
      delete owned;
    }));

    names_ = detail::Shared<detail::Names>(std::make_shared<detail::Names>(detail::Names{
        detail::strings(shapes_try_Contract_input_names, handle()),
        detail::strings(shapes_try_Contract_size_names, handle()),
        detail::strings(shapes_try_Contract_group_names, handle()),
        detail::strings(shapes_try_Contract_output_names, handle()),
        detail::strings(shapes_try_Contract_ragged_names, handle()),
    }));
  }

  // Takes an argument for each input, in the signature's order. Throws Mismatch if they don't fit.
  Solution solve(const std::vector<Argument> &arguments) const {
    std::size_t item_count = 0;
    for (const Argument &argument : arguments) item_count += argument.items_.size();
    std::vector<shapes_IntList> views;
    views.reserve(item_count);

    std::vector<shapes_Argument> borrowed;
    borrowed.reserve(arguments.size());
    for (const Argument &argument : arguments) borrowed.push_back(argument.borrow(views));

    shapes_SolutionOrMismatch result;
    shapes_ArgumentSlice slice{borrowed.data(), borrowed.size()};
    detail::check(shapes_try_Contract_solve(nullptr, &handle(), slice, &result));
    if (result.kind == shapes_SolutionOrMismatch_failed) {
      detail::Guard<shapes_Mismatch> guard(&result.failed, shapes_drop_Mismatch);
      throw to_mismatch(result.failed);
    }

    detail::Guard<shapes_Solution> guard(&result.ok, shapes_drop_Solution);
    Solution solution;
    solution.sizes_ = detail::to_shape(result.ok.sizes);
    solution.groups_ = detail::to_shapes(result.ok.groups);
    solution.outputs_ = detail::to_shapes(result.ok.outputs);
    solution.ragged_ = detail::to_shapes(result.ok.ragged);
    solution.names_ = names_;
    return solution;
  }

  const std::vector<std::string> &input_names() const { return names_->inputs; }
  const std::vector<std::string> &size_names() const { return names_->sizes; }
  const std::vector<std::string> &group_names() const { return names_->groups; }
  const std::vector<std::string> &ragged_names() const { return names_->ragged; }
  const std::vector<std::string> &output_names() const { return names_->outputs; }

  // Has a line such as "d from x axis 2" for each name.
  std::vector<std::string> solving_order() const {
    return detail::strings(shapes_try_Contract_solving_order, handle());
  }

 private:
  const shapes_Contract &handle() const {
    return *static_cast<const shapes_Contract *>(handle_.get());
  }

  Mismatch to_mismatch(const shapes_Mismatch &failure) const {
    std::vector<Problem> problems;
    std::string lines;
    for (std::size_t at = 0; at < failure.problems.size; ++at) {
      const shapes_Problem &problem = failure.problems.data[at];
      problems.push_back({static_cast<Cause>(problem.cause), names_at(problem.arguments),
                          detail::to_string(problem.message)});
      if (problem.list.is_some) {
        const shapes_IntList &positions = problem.positions;
        problems.back().list = names_->inputs[static_cast<std::size_t>(problem.list.value)];
        problems.back().positions.assign(positions.data, positions.data + positions.size);
      }
      lines += (at == 0 ? "" : "\n") + problems.back().message;
    }

    Mismatch mismatch(lines);
    mismatch.problems = std::move(problems);
    mismatch.arguments = names_at(failure.arguments);
    return mismatch;
  }

  std::vector<std::string> names_at(const shapes_IntList &positions) const {
    std::vector<std::string> names;
    for (std::size_t at = 0; at < positions.size; ++at) {
      names.push_back(names_->inputs[static_cast<std::size_t>(positions.data[at])]);
    }
    return names;
  }

  // The C types have hidden visibility, so gcc would warn about a field that named one.
  detail::Shared<void> handle_;
  detail::Shared<detail::Names> names_;
};

}  // namespace shapes

#endif
