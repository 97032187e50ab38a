// What the player has learned about which parts fit which models, and all that follows from it.
import ./catalog { Catalog, ModelId }
import ./parts { Kind, kind_count }

pub type Verdict = fits | wont_fit | unknown

data Misfit { kind: Kind, a: ModelId, b: ModelId }

pub type Notebook {
  // For each model and kind, a label. Two models have the same one if they're known to share it.
  groups: List<[Int; kind_count]>,
  misfits: List<Misfit> = [],
  pub readonly manuals: List<ModelId> = [],
}

pub spec fn Notebook.is_true_of(self, catalog: Catalog) -> Bool {
  @groups_are_true_of(catalog)
    and every misfit in @misfits { not catalog.shares(misfit.kind, misfit.a, misfit.b) }
}

spec fn Notebook.groups_are_true_of(self, catalog: Catalog) -> Bool {
  every a, first in @groups {
    every b, second in @groups {
      every kind: Kind {
        if first[Int(kind)] == second[Int(kind)] { catalog.shares(kind, a, b) }
      }
    }
  }
}

pub fn Notebook.new(catalog: Catalog) -> Notebook {
  claim result.is_true_of(catalog)

  Notebook { groups: List.filled_by(catalog.models.size, id => [id; kind_count]) }
}

pub fn Notebook.verdict(self, kind: Kind, a: ModelId, b: ModelId) -> Verdict {
  // The notebook never says anything false.
  claim every catalog: Catalog {
    if @is_true_of(catalog) and result != :unknown {
      (result == :fits) == catalog.shares(kind, a, b)
    }
  }

  // A model's own parts are always known to fit, and what has been written down is known.
  claim if a == b or @are_grouped(kind, a, b) { result is :fits }
  claim if @misfits.has(Misfit { kind, a, b }) { result is not :unknown }

  if @are_grouped(kind, a, b) { return :fits }

  // An assembly can't fit if one of its components doesn't.
  for misfit in @misfits {
    if kind.includes(misfit.kind) and @separates(misfit, a, b) { return :wont_fit }
  }

  :unknown
}

fn Notebook.are_grouped(self, kind: Kind, a: ModelId, b: ModelId) -> Bool {
  @groups[a][Int(kind)] == @groups[b][Int(kind)]
}

fn Notebook.separates(self, misfit: Misfit, a: ModelId, b: ModelId) -> Bool {
  (@are_grouped(misfit.kind, misfit.a, a) and @are_grouped(misfit.kind, misfit.b, b))
    or (@are_grouped(misfit.kind, misfit.a, b) and @are_grouped(misfit.kind, misfit.b, a))
}

// Returns the other models that are known to take this model's part.
pub fn Notebook.matches(self, kind: Kind, model: ModelId) -> List<ModelId> {
  var others = List<ModelId>()
  for other in 0..@groups.size {
    if other != model and @verdict(kind, model, other) is :fits { others.push(other) }
  }

  others
}

// Finds out whether a part of one model fits another, and writes the answer down.
pub fn Notebook.compare(edit self, catalog: Catalog, kind: Kind, a: ModelId, b: ModelId) -> Bool {
  claim result == catalog.shares(kind, a, b)
  claim @verdict(kind, a, b) is not :unknown
  claim if (old self).is_true_of(catalog) { @is_true_of(catalog) }

  if not catalog.fits(kind, a, b) {
    if @verdict(kind, a, b) is :unknown { @misfits.push(Misfit { kind, a, b }) }
    return false
  }

  for inner in Kind.all {
    if kind.includes(inner) { @merge(inner, a, b) }
  }

  true
}

fn Notebook.merge(edit self, kind: Kind, a: ModelId, b: ModelId) {
  claim every catalog: Catalog {
    if (old self).is_true_of(catalog) and catalog.shares(kind, a, b) { @is_true_of(catalog) }
  }

  (kept, dropped) = (@groups[a][Int(kind)], @groups[b][Int(kind)])
  for edit labels in @groups {
    if labels[Int(kind)] == dropped { labels[Int(kind)] = kept }
  }
}

// A manual compares a model with its maker's earlier ones. No maker admits to using a rival's
// parts.
pub fn Notebook.read_manual(edit self, catalog: Catalog, model: ModelId) {
  claim if (old self).is_true_of(catalog) { @is_true_of(catalog) }

  for earlier in 0..model {
    if catalog.models[earlier].maker != catalog.models[model].maker { continue }
    for kind in Kind.all { _ = @compare(catalog, kind, model, earlier) }
  }

  @manuals.push(model)
}
