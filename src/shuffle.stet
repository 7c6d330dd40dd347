// Draws the versions of an exam.
import random { Rng }
import ./exam { Exam, Letter, Question }
import ./version { Slot, Version }

// Each version is the best of this many draws.
const draws_per_version = 16

// The exam can be arranged in only `possible` ways.
pub data TooFewOrders { possible: Int }

// Returns the groups of questions that move as one: each passage's, and each other question alone.
fn blocks(master: Exam) -> List<List<Size>> {
  var found = List<List<Size>>()
  for at, question in master.questions {
    continues = question.passage is not none
      and at > 0
      and master.questions[at - 1].passage == question.passage
    if not continues { found.push([]) }
    found[found.size - 1].push(at)
  }

  found
}

fn movable_options(question: Question) -> List<Letter> {
  var movable = List<Letter>()
  for at, option in question.options {
    if not option.is_fixed { movable.push(at) }
  }

  movable
}

// Returns how many different versions there are, or none if that's more than an Int holds.
fn count_orders(master: Exam) -> Int? {
  groups = blocks(master)
  shuffled_sizes = [groups.size]
    + groups.map(group => group.size)
    + master.questions.map(question => movable_options(question).size)
  var orders = 1
  for size in shuffled_sizes {
    for factor in 2..=size { orders = try orders.checked_mul(factor) }
  }

  orders
}

fn draw_options(question: Question, edit rng: Rng) -> List<Letter> {
  places = movable_options(question)
  var moved = copy places
  rng.shuffle(edit moved)

  var options = List<Letter>.filled_by(question.options.size, at => at)
  for i, place in places { options[place] = moved[i] }
  options
}

fn draw(master: Exam, edit rng: Rng) -> Version {
  var groups = blocks(master), slots = List<Slot>()
  rng.shuffle(edit groups)
  for edit group in groups {
    rng.shuffle(edit group)
    for question in group {
      slots.push(Slot { question, options: draw_options(master.questions[question], edit rng) })
    }
  }

  Version { slots }
}

// The number of places at which two keys have different letters.
pub spec fn differences(first: [u8], second: [u8]) -> Int {
  range_list(0, first.size).count(at => first.get(at) != second.get(at))
}

pub simd fn key_distance(first: [u8], second: [u8]) -> Int {
  require first.size == second.size

  claim result == differences(first, second)

  var distance = 0
  for at, letter in first { distance += Int(letter != second[at]) }
  distance
}

// Passes `consider` each draw that the next version is chosen from: at least one, and none that's
// among the earlier versions. Which draws those are doesn't depend on the exam's key.
fn each_new_draw(master: Exam, earlier: Set<Version>, edit rng: Rng, consider: fn(take Version)) {
  var draws = 0, has_new = false
  while draws < draws_per_version or not has_new {
    draws += 1
    drawn = draw(master, edit rng)
    if not earlier.has(drawn) {
      has_new = true
      consider(drawn)
    }
  }
}

// Draws a version that isn't among the earlier ones, and whose key is far from all of theirs. Keys
// that differ are what make copying useless, and a wrong version code visible.
fn draw_unlike(master: Exam, earlier: Set<Version>, keys: [List<u8>], edit rng: Rng) -> Version {
  var best: Version? = none, best_distance = -1
  each_new_draw(master, earlier, edit rng, (take drawn) => {
    key = drawn.key(master)
    distance = keys.map(other => key_distance(key, other)).min() else key.size
    if distance > best_distance { (best, best_distance) = (drawn, distance) }
  })

  best else panic("there's always a new draw")
}

// Whether `make_versions` could have chosen these versions, in this order, whatever the key was at
// the time. Plans that have no checksum rely on this, so what a seed draws must never change.
pub fn could_have_made(master: Exam, versions: [Version], seed: u64) -> Bool {
  proved require every listed in versions { version.is_fair(listed, master) }

  var rng = random.new(seed), earlier = Set<Version>()
  for listed in versions {
    // If a version is repeated, the exam may have no new order left to draw.
    if earlier.has(listed) { return false }

    var was_drawn = false
    each_new_draw(master, earlier, edit rng, (take drawn) => {
      if drawn == listed { was_drawn = true }
    })

    if not was_drawn { return false }
    earlier.add(listed)
  }

  true
}

// Returns `count` different versions. The same seed always gives the same ones.
pub fn make_versions(master: Exam, count: Size, seed: u64) -> List<Version> {
  claim if succeeds {
    result.size == count and every made in result { version.is_fair(made, master) }
  }

  if count_orders(master) is some(possible) and possible < count { fail TooFewOrders { possible } }

  var rng = random.new(seed), versions = List<Version>()
  var earlier = Set<Version>(), keys = List<List<u8>>()
  for _ in 0..count {
    drawn = draw_unlike(master, earlier, keys, edit rng)
    if not drawn.is_valid(master) { panic("the shuffle broke a rule") }
    keys.push(drawn.key(master))
    earlier.add(drawn)
    versions.push(drawn)
  }

  versions
}
