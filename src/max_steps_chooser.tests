import random
import ./lexicon { Definition }
import ./samples {
  brought_into_reach, made_up, made_up_circular, made_up_deep, made_up_with_groups, understand,
}

test "no picture just breaks a circle" {
  expect choose(understand([[0], [], [1]]), 5, 9, Set()) == [1]
}

test "a picture that ends up helping only itself gives up its place" {
  expect choose(understand([[], [0], [1]]), 1, 9, Set()) == [1]
}

test "a circle of three needs two pictures to be within one step" {
  expect choose(understand([[2], [0], [1]]), 1, 9, Set()).size == 2
}

test "a list takes several pairs of words that only help together, if they can be drawn" {
  // 0 and 1 hold back more than the other pairs do, and so do the five words from 6 on.
  var definitions = List.filled(11, Definition())
  definitions.grow_by(9, [0, 1])
  definitions.grow_by(2, [2, 3])
  definitions.grow_by(3, [4, 5])
  definitions.grow_by(99, [6, 7, 8, 9, 10])
  expect choose(understand(definitions), 2, 4, Set()).sorted() == [0, 1, 4, 5]
  expect choose(understand(definitions), 2, 4, Set.of([0])).sorted() == [2, 3, 4, 5]
}

// Low limits are the ones that matter in so small a dictionary.
type FewSteps = Int where 1 <= it <= 4

fn any_kind(seed: u64) -> Understanding {
  match each(0..4) {
    0 => made_up(seed)
    1 => made_up_with_groups(seed)
    2 => made_up_circular(seed)
    else => made_up_deep(seed)
  }
}

// Whether another sense needs the picture at `at`, at some point as the list is drawn.
fn helps(found: Understanding, drawn: [Size], at: Int, most: Int) -> Bool {
  for end in at + 1..=drawn.size {
    others = copy drawn[..at] + drawn[at + 1..end]
    if not brought_into_reach(found, others, [drawn[at]], most).is_empty() { return true }
  }

  false
}

// Whether a single further picture would unlock anything.
fn is_too_short(found: Understanding, drawn: [Size], most: Int, skipped: Size) -> Bool {
  for sense in 0..found.steps.size {
    if sense != skipped and not brought_into_reach(found, drawn, [sense], most).is_empty() {
      return true
    }
  }

  false
}

fn expect_no_waste(found: Understanding, most: MaxSteps, limit: Size, skipped: Size) {
  drawn = choose(found, most, limit, Set.of([skipped]))
  expect drawn.size <= limit and not drawn.has(skipped)
  expect drawn.size == limit or not is_too_short(found, drawn, most, skipped)
  for at in 0..drawn.size {
    expect helps(found, drawn, at, most)
    expect is_too_short(found, copy drawn[..at] + drawn[at + 1..], most, skipped)
  }
}

test "each picture helps, and a list is neither too short nor longer than it need be" (
  seed: u64,
  most: FewSteps,
  skip: u8,
) {
  found = any_kind(seed)
  for limit in [1, 2, 4, 50] { expect_no_waste(found, most, limit, Size(skip % 24)) }
}

test "no picture is wasted among circles, where each new one can cover another" (seed: u64) {
  set_time_limit(5m)
  var rng = random.new(seed)
  for _ in 0..100 {
    found = made_up_circular(rng.next())
    expect_no_waste(found, 1 + rng.below(3) / 2, 2 + rng.below(12), rng.below(48))
  }
}

test "no picture is wasted on two joined circles, in whatever order their senses were added" {
  // Paia, smok, hat, ren, klaut and wara.
  words: List<List<Size>> = [[2], [0], [1], [5], [1, 3], [4]]
  for number in 0..720 {
    var order = List<Size>(), rest = number
    for sense in 0..6 {
      order.insert(rest % (sense + 1), sense)
      rest /= sense + 1
    }

    found = understand(order.map(sense => words[sense].map(word => order.find(word))))
    expect_no_waste(found, 1, 10, skipped: 6)
  }
}

test "a picture that only helped together with one that was dropped gives up its place too" {
  expect_no_waste(understand([[3, 2], [3], [5], [4], [0], [1, 0]]), 1, 10, skipped: 6)
}

// Here the rule that each picture helps another sense gives way. README.md gives that as a limit.
test "where each replacement leaves a picture that helps nothing, a list still has the right length" {
  found = understand([[1], [3, 4], [3, 5], [6], [0, 6, 5], [0, 6], [1, 2]])
  drawn = choose(found, 1, 10, Set())
  expect not is_too_short(found, drawn, 1, skipped: 7)
  for at in 0..drawn.size {
    expect is_too_short(found, copy drawn[..at] + drawn[at + 1..], 1, skipped: 7)
  }
}

test "a list brings at least as many into reach as any one picture would" (
  seed: u64,
  most: FewSteps,
  skip: u8,
) {
  (found, skipped) = (any_kind(seed), Size(skip % 24))
  for limit in 1..=4 {
    drawn = choose(found, most, limit, Set.of([skipped]))
    unlocked = brought_into_reach(found, [], drawn, most).size
    for sense in 0..found.steps.size {
      expect sense == skipped or unlocked >= brought_into_reach(found, [], [sense], most).size
    }
  }
}

test "a list brings at least as many into reach as the words that block any one definition would" (
  seed: u64,
  most: FewSteps,
  skip: u8,
) {
  (found, skipped) = (any_kind(seed), Size(skip % 24))
  days = samples.days_with(found, [])
  for limit in 1..=5 {
    unlocked =
      brought_into_reach(found, [], choose(found, most, limit, Set.of([skipped])), most).size
    for sense, words in found.lexicon.definitions {
      if words.has(none) or (days[sense] is some(own) and own <= most) { continue }
      blocking =
        Set.of(words.filter_map(word => word)).keys().filter(used => (days[used] else most) >= most)
      if blocking.size > limit or blocking.has(skipped) { continue }
      expect unlocked >= brought_into_reach(found, [], blocking, most).size
    }
  }
}
