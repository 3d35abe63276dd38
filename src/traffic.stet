// A traffic mix: the percentage of a window's requests that were in each class.
import json { Json }
import ./names { LooseName }

pub type Percent = Decimal(2) where 0 <= it <= 100

const max_classes = 100

// A class with no traffic isn't kept, so two mixes are equal exactly when each class has the same
// share in both.
pub type Mix { shares: Map<LooseName, Percent> }

pub fn Mix.of(given: Map<LooseName, Percent>) -> Mix? {
  claim (result is not none)
    == (given.size <= 100 and given.values().sum(share => share.units) == 10_000)
  claim if result is some(mix) {
    every class: LooseName {
      mix.shares.get(class) == if given.get(class) == some(0) { none } else { given.get(class) }
    }
  }

  if given.size > max_classes or given.values().sum(share => share.units) != 10_000 { return none }
  var shares = copy given
  shares.retain((_, share) => share != 0)
  Mix { shares }
}

pub fn Mix.classes(self) -> List<LooseName> { @shares.keys() }

// The classes are written in order, so equal mixes have the same JSON. The database finds a
// baseline by that text.
pub Mix is StandIn {
  rejection = "must have up to 100 classes, whose percentages add up to 100"

  fn stand_in(self) -> Map<LooseName, Percent> {
    claim result == @shares
    claim result.entry_list().strictly_sorted((a, b) => a.key < b.key)

    Map.of(
      @shares.entry_list().sorted_by(entry => entry.key[..]),
      entry => (copy entry.key, entry.value),
    )
  }

  fn from_stand_in(take given: Map<LooseName, Percent>) -> Mix? {
    claim identical(result, Mix.of(old given))

    Mix.of(given)
  }
}

pub Mix is Json

// If this were false, the database could miss a baseline that has the canary's mix.
pub proof fn equal_mixes_are_written_alike(a: Mix, b: Mix) {
  require a == b
  claim a.stand_in().entry_list() == b.stand_in().entry_list()

  prove a.stand_in() == b.stand_in()

  permutation_of_equal_maps(a.stand_in(), b.stand_in())
  permutation_sorted(a.stand_in().entry_list(), b.stand_in().entry_list(), (x, y) => x.key < y.key)
}
