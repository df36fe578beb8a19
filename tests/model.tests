// Makes the same edits to a table and to a plain list, through the package's public calls alone.
import piecetable { PieceTable, Snapshot }
import random

// A step's numbers are reduced to fit the sequence as it is then.
type Count = u8 where it <= 5

type Step =
  | insert(u16, Count)
  | delete(u16, Count)
  | replace(u16, u16, Count)
  | save
  | save_slice(u16, u16)
  | restore(u16)
  | paste(u16, u16, u16, u8)

// A snapshot, beside a copy of what the plain list held then.
type Saved { snapshot: Snapshot, model: List<Int> }

type Trial { table: PieceTable<Int>, model: List<Int>, saved: List<Saved>, next_value: Int }

fn Trial.new(size: Int) -> Trial {
  contents = List.filled_by(size, i => i)
  table = PieceTable.new(contents)
  first = Saved { snapshot: table.snapshot(), model: contents }
  Trial { table, model: contents, saved: [first], next_value: size }
}

fn Trial.position(self, pick: u16) -> Int { Int(pick) % (@model.size + 1) }

fn Trial.range(self, one: u16, other: u16) -> (Int, Int) {
  (min(@position(one), @position(other)), max(@position(one), @position(other)))
}

// No two stored elements have the same value, so none can be mistaken for another.
fn Trial.new_values(edit self, count: Int) -> List<Int> {
  first = @next_value
  @next_value += count
  List.filled_by(count, i => first + i)
}

fn Trial.take_step(edit self, step: Step) {
  match step {
    :insert(pick, count) => {
      at = @position(pick)
      values = @new_values(count)
      @table.insert(at, values)
      @model.replace_range(at, at, values)
    }
    :delete(pick, count) => {
      start = @position(pick)
      end = min(start + count, @model.size)
      @table.delete(start, end)
      @model.remove_range(start, end)
    }
    :replace(one, other, count) => {
      (start, end) = @range(one, other)
      values = @new_values(count)
      @table.replace(start, end, values)
      @model.replace_range(start, end, values)
    }
    :save => @saved.push(Saved { snapshot: @table.snapshot(), model: @model })
    :save_slice(one, other) => {
      (start, end) = @range(one, other)
      @saved.push(Saved { snapshot: @table.slice(start, end), model: @model[start..end] })
    }
    :restore(pick) => {
      saved = @saved[Int(pick) % @saved.size]
      @table.restore(saved.snapshot)
      @model = saved.model
    }
    :paste(pick, source, offset, count) => {
      at = @position(pick)
      saved = @saved[Int(source) % @saved.size]
      start = Int(offset) % (saved.model.size + 1)
      end = min(start + count, saved.model.size)
      @table.paste(at, saved.snapshot.slice(start, end))
      @model.replace_range(at, at, saved.model[start..end])
    }
  }
}

fn Trial.check_contents(self) {
  expect @table.size() == @model.size and @table.list() == @model
  expect @table.runs().all(run => not run.is_empty())
  for position, value in @model { expect @table.get(position) == value }
}

fn Trial.check_snapshots(self) {
  for saved in @saved {
    (snapshot, size) = (saved.snapshot, saved.model.size)
    expect snapshot.size() == size and @table.list_of(snapshot) == saved.model
    expect @table.list_of(snapshot.slice(size / 3, size / 2)) == saved.model[size / 3..size / 2]
    for position in [-1, 0, size / 2, size - 1, size] {
      expect @table.get_in(snapshot, position) == saved.model.get(position)
    }
  }
}

test "any series of edits reads back as it would from a plain list" (size: u8, steps: List<Step>) {
  var trial = Trial.new(size)
  for step in steps {
    trial.take_step(step)
    trial.check_contents()
    trial.check_snapshots()
  }
}

// Generated lists of steps are short, so this makes a deep tree and fills several blocks.
fn random_step(edit rng: random.Rng) -> Step {
  pick = u16(rng.below(60_000))
  count = Count(u8(rng.below(6)))
  match rng.below(1000) {
    0..=9 => :save
    10 => :restore(pick)
    11..=59 => :paste(pick, u16(rng.below(100)), u16(rng.below(60_000)), u8(rng.below(40)))
    60..=599 => :insert(pick, count)
    600..=899 => :delete(pick, count)
    else => :replace(pick, pick + u16(rng.below(2)), count)
  }
}

test "a long series does too" {
  var rng = random.new(each(1..4)), trial = Trial.new(1500)
  for _ in 0..10 {
    for _ in 0..200 { trial.take_step(random_step(edit rng)) }
    trial.check_contents()
  }

  trial.check_snapshots()
}
