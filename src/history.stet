// Remembers what a value was built from, for its claims to refer to. It holds nothing at run time.

pub type History<T> { added: ProofOnly<List<T>> }

pub fn History.new<T>() -> History<T> { History { added: proof_only([]) } }

pub fn History.add(edit self, item: T) { @added = proof_only(@added + [item]) }

pub spec fn History.items(self) -> [T] { @added }

// This lets tests compare the values that hold one. A claim has to compare `items()`.
pub History<T> is Equal {
  fn equals(self, _other: History<T>) -> Bool { true }
}
