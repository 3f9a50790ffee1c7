// What several modules' tests share.
import random

pub const three_speed: Str = embed "../examples/three-speed.txt"
pub const eight_speed: Str = embed "../examples/eight-speed.txt"

// Returns the number called `name` in the first line of a reply that begins with `start`.
pub fn field(reply: Str, start: Str, name: Str) -> Int? {
  line = try reply.lines().first_where(line => line.starts_with(start))
  value = try line.words().filter_map(word => word.strip_prefix("{name}=")).first()
  value.to_int()
}

pub fn pick<T: Copy>(edit rng: random.Rng, choices: [T]) -> T { choices[rng.below(choices.size)] }
