import ./testing/fixtures { catalog_for }

test "every maker has one model of each body on sale in every year" (seed: u32) {
  models = catalog_for(seed).models
  for year in founding_year..=final_year {
    on_sale = models.filter(model => model.is_on_sale(year))
    expect on_sale.size == 6 and Set.of(on_sale.map(model => (model.maker, model.body))).size == 6
  }
}

test "no two models have the same name" (seed: u32) {
  models = catalog_for(seed).models
  expect Set.of(models.map(model => model.name)).size == models.size
}

test "an assembly is only ever borrowed whole" (seed: u32) {
  catalog = catalog_for(seed)
  for kind in Kind.all {
    for id in 0..catalog.models.size { expect catalog.fits(kind, id, catalog.design(kind, id)) }
  }
}

test "parts are shared within makers and between them, but most pairs don't fit" {
  catalog = catalog_for(u32(each(0..20)))
  var within = 0, between = 0, misfits = 0
  for a, first in catalog.models {
    for b, second in catalog.models[..a] {
      fitting = Kind.all.count(kind => catalog.fits(kind, a, b))
      if first.maker == second.maker { within += fitting } else { between += fitting }
      misfits += kind_count - fitting
    }
  }

  expect within > 50 and between > 20 and misfits > 3 * (within + between)
}

test "the catalog is in order of launch, so a maker's first model is its oldest" (seed: u32) {
  expect catalog_for(seed).models.map(model => model.first_year).is_sorted()
}
