import ./testing/fixtures { catalog_for }

// With few models, one trial often bears on another.
const few = 6
type Few = Int where 0 <= it < few
data Trial { kind: Kind, a: Few, b: Few }
type Trials = List<Trial> where it.size <= 40

// Returns the models that a chain of good fittings leads to, of this part or of its assembly.
fn linked(good: [Trial], kind: Kind, start: Int) -> Set<Int> {
  var found = Set.of([start])
  for _ in 0..few {
    for trial in good {
      if (trial.kind == kind or trial.kind == kind.assembly)
          and found.has_any(Set.of([Int(trial.a), trial.b])) {
        found.extend([Int(trial.a), trial.b])
      }
    }
  }

  found
}

test "the notebook knows what follows from the trials, and no more" (seed: u32, trials: Trials) {
  catalog = catalog_for(seed)
  var notebook = Notebook(catalog), good = List<Trial>(), bad = List<Trial>()
  for trial in trials {
    if notebook.compare(catalog, trial.kind, trial.a, trial.b) {
      good.push(trial)
    } else {
      bad.push(trial)
    }
  }

  for kind in Kind.all {
    for a in 0..few {
      for b in 0..a {
        is_ruled_out = bad.any(trial => {
          (near, far) = (linked(good, trial.kind, trial.a), linked(good, trial.kind, trial.b))
          (trial.kind == kind or trial.kind.assembly == kind)
            and ((near.has(a) and far.has(b)) or (near.has(b) and far.has(a)))
        })

        expected: Verdict = if linked(good, kind, a).has(b) {
          :fits
        } else if is_ruled_out {
          :wont_fit
        } else {
          :unknown
        }

        expect notebook.verdict(kind, a, b) == expected and notebook.verdict(kind, b, a) == expected
      }
    }
  }
}

test "a manual settles its maker's earlier models, and is silent on later ones and rivals" {
  catalog = catalog_for(u32(each(0..5)))
  var notebook = Notebook(catalog)
  notebook.read_manual(catalog, 15)
  for id, model in catalog.models {
    is_covered = id <= 15 and model.maker == catalog.models[15].maker
    expect Kind.all.all(kind => (notebook.verdict(kind, 15, id) != :unknown) == is_covered)
  }
}
