// The invented makers and their models, and the secret of which parts they share.
import random { Rng }
import ./calendar { final_year, founding_year }
import ./parts { Kind, kind_count }

pub table Maker | title: Str | model_names: Str {
  halden        | "Halden"   | "Wren Lark Heron Finch Osprey Plover Swift Raven Egret Tern Snipe Robin"
  corvane       | "Corvane"  | "Gale Zonda Squall Breeze Levant Norther Gust Pampero Cirrus Solano Vortex Flurry"
  okuda         | "Okuda"    | "Onyx Jade Opal Flint Garnet Topaz Agate Beryl Amber Quartz Jasper Pearl"
}

// Each maker has one model of each body on sale at a time.
pub table Body | shell_kilos: Int {
  compact      | 500
  wagon        | 850
}

// A model's place in the catalog, which is in order of launch.
pub type ModelId = Size

pub type Model {
  pub readonly name: Text,
  pub readonly maker: Maker,
  pub readonly body: Body,
  pub readonly first_year: Int,
  pub readonly last_year: Int,
  pub readonly appeal: Int,  // Its weight among the models on sale, when someone buys a new car.
  pub readonly weak_spot: Kind,  // The part that breaks most often.
  designs: [ModelId; kind_count],  // For each kind, the model that the part was first drawn for.
}

pub fn Model.title(self) -> Text { "{@maker.title} {@name}" }

pub fn Model.is_on_sale(self, year: Int) -> Bool { @first_year <= year <= @last_year }

// It has no method that changes it, and only this module can make one.
pub type Catalog { pub readonly models: List<Model> }

// Returns true if this part of one model fits the other. An assembly fits if all of it does.
pub fn Catalog.fits(self, kind: Kind, a: ModelId, b: ModelId) -> Bool {
  claim result == @shares(kind, a, b)

  Kind.all.all(inner => not kind.includes(inner) or @design(inner, a) == @design(inner, b))
}

// What it means to fit, for claims.
pub spec fn Catalog.shares(self, kind: Kind, a: ModelId, b: ModelId) -> Bool {
  every inner: Kind {
    if inner == kind or inner.assembly == kind {
      @models.get(a)?.designs[Int(inner)] == @models.get(b)?.designs[Int(inner)]
    }
  }
}

// Of two that came out in the same year, the first is the one that's earlier in the catalog.
pub fn Catalog.is_makers_first(self, model: ModelId) -> Bool {
  @models[..model].all(earlier => earlier.maker != @models[model].maker)
}

// Returns true if the model's maker had launched another before it, for claims.
pub spec fn Catalog.has_forerunner(self, model: ModelId) -> Bool {
  any earlier in 0..model { @models.get(earlier)?.maker == @models.get(model)?.maker }
}

fn Catalog.design(self, kind: Kind, model: ModelId) -> ModelId { @models[model].designs[Int(kind)] }

// Where a maker looks for a part before it draws a new one. It has one habit for each kind of part,
// so what the player learns about old models is a hint about new ones.
type Habit = last_model | sister_model | rival(Maker)

const reuse_percent = 80

// Without this, a few small parts would come to fit nearly everything.
const design_life_years = 13

pub fn Catalog.generate(edit rng: Rng) -> Catalog {
  var models = Maker.all.flat_map(maker => plan_range(maker, edit rng))
  models.sort_by(model => model.first_year)
  habits = Maker.all.map(maker => Kind.all.map(_ => pick_habit(maker, edit rng)))

  for id in 0..models.size {
    models[id].designs = [id; kind_count]
    for kind in Kind.all {
      // A component that came with a borrowed assembly is already settled.
      if kind.assembly is some(outer) and models[id].designs[Int(outer)] != id { continue }
      if rng.below(100) >= reuse_percent { continue }

      habit = habits[Int(models[id].maker)][Int(kind)]
      donor = find_donor(models[..id], models[id], habit) else continue
      drawn_in = models[models[donor].designs[Int(kind)]].first_year
      if models[id].first_year - drawn_in > design_life_years { continue }

      for inner in Kind.all {
        if kind.includes(inner) {
          models[id].designs[Int(inner)] = models[donor].designs[Int(inner)]
        }
      }
    }
  }

  Catalog { models }
}

// Returns all of a maker's models, with their designs still to be chosen.
fn plan_range(maker: Maker, edit rng: Rng) -> List<Model> {
  var names = maker.model_names.words().list(), models = List<Model>()
  rng.shuffle(edit names)
  for body in Body.all {
    var first_year = founding_year - rng.below(6)
    while first_year <= final_year {
      last_year = first_year + rng.between(6, 8)
      name = names[models.size]
      appeal = rng.between(2, 6).pow(2)
      weak_spot = Kind.all[rng.below(kind_count)]
      models.push(Model {
        name,
        maker,
        body,
        first_year,
        last_year,
        appeal,
        weak_spot,
        designs: [0; kind_count],
      })

      first_year = last_year + 1
    }
  }

  models
}

fn pick_habit(maker: Maker, edit rng: Rng) -> Habit {
  rivals = Maker.all.filter(other => other != maker)
  match rng.below(8) {
    0..=2 => :last_model
    3..=5 => :sister_model
    else => :rival(rivals[rng.below(rivals.size)])
  }
}

fn find_donor(earlier: [Model], model: Model, habit: Habit) -> ModelId? {
  earlier.find_last_where(other => match habit {
    :last_model => other.maker == model.maker and other.body == model.body
    :sister_model => other.maker == model.maker and other.body != model.body
    :rival(maker) => other.maker == maker and other.body == model.body
  })
}
