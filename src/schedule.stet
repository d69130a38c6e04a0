// Checks that the baselines and changes fit together, and says which product is in force when.
import json
import ./products { Change, Product, is_name }
import ./times { Time }

pub type Schedule {
  pub readonly products: List<Product>,
  pub readonly changes: List<Change>,
  changeovers: List<Change>,  // the named changes, in time order
}
  claim fit_together(@products, @changes)
  claim every change in @changeovers { change.name is not none and @changes.has(change) }
  claim every change in @changes { change.name is none or @changeovers.has(change) }
  claim every j in 0..@changeovers.size {
    every i in 0..j { @changeovers[i].time.moment <= @changeovers[j].time.moment }
  }

pub type BadOptions =
  | no_baseline
  | malformed_name(Text)
  | repeated(Text?)
  | unnamed_beside(Text)
  | unknown_name(Text)
  | same_moment(Change, Change)
  | all_none(List<Product>)

pub BadOptions is Shown {
  fn text(self) -> Text {
    match self {
      :no_baseline => "--baseline is needed"
      :malformed_name(name) => "{json.encode(name)} isn't a name: it may have ASCII letters, "
        + "digits, dots, dashes and underscores, and must begin with a letter or digit"
      :repeated(none) => "--baseline was given twice"
      :repeated(some(name)) => "--baseline was given twice for {name}"
      :unnamed_beside(name) => "a --baseline with no name can't be given beside the one for {name}"
      :unknown_name(name) => "--change names {name}, which has no --baseline"
      :same_moment(one, other) => "two names are put in force at one moment: {one} and {other}"
      :all_none(given) => "every --baseline is none, so there's nothing to chart: "
        + given.map(product => "{product}").join(", ")
    }
  }
}

pub fn Schedule.new(products: [Product], changes: [Change]) -> Schedule {
  claim succeeds == fit_together(products, changes)
  claim if succeeds { result.products == products and result.changes == changes }

  check_products(products)
  for change in changes { check_change(change, products, changes) }
  changeovers =
    changes.filter(change => change.name is not none).sorted_by(change => change.time.moment)
  Schedule { products, changes, changeovers }
}

spec fn fit_together(products: [Product], changes: [Change]) -> Bool {
  are_sound(products) and every change in changes { fits(change, products, changes) }
}

spec fn are_sound(products: [Product]) -> Bool {
  (any product in products { product.period is not none }) and every at, product in products {
    (if product.name is some(name) { is_name(name) } else { products.size == 1 })
      and every earlier in 0..at { products[earlier].name != product.name }
  }
}

spec fn fits(change: Change, products: [Product], changes: [Change]) -> Bool {
  change.name is none
    or ((any product in products { product.name == change.name }) and every other in changes {
      if other.time.moment == change.time.moment
          and other.time.has_offset == change.time.has_offset {
        other.name is none or other.name == change.name
      }
    })
}

fn check_name(name: Str) {
  if not is_name(name) { fail BadOptions.malformed_name(name) }
}

fn check_products(products: [Product]) {
  claim succeeds == are_sound(products)

  if products.is_empty() { fail BadOptions.no_baseline }
  for at, product in products {
    invariant every j in 0..at {
      (if products[j].name is some(name) {
        is_name(name) and every other in products { other.name is not none }
      }) and every i in 0..j { products[i].name != products[j].name }
    }

    if product.name is some(name) {
      check_name(name)
      if products.any(other => other.name is none) { fail BadOptions.unnamed_beside(name) }
    }

    if products[..at].any(other => other.name == product.name) {
      fail BadOptions.repeated(product.name)
    }
  }

  if products.all(product => product.period is none) { fail BadOptions.all_none(products) }
}

fn check_change(change: Change, products: [Product], changes: [Change]) {
  claim if are_sound(products) { succeeds == fits(change, products, changes) }

  name = change.name else return
  check_name(name)
  if not products.any(product => product.name == name) { fail BadOptions.unknown_name(name) }
  for other in changes {
    if is_same_moment(change.time, other.time) and other.name is not none and other.name != name {
      fail BadOptions.same_moment(change, other)
    }
  }
}

// If only one has a UTC offset, they can't be compared, and they're refused for that later.
fn is_same_moment(one: Time, other: Time) -> Bool {
  one.moment == other.moment and one.has_offset == other.has_offset
}

// The position among `products` of the one that's in force.
pub fn Schedule.product_at(self, moment: Moment) -> Int {
  claim 0 <= result < @products.size and is_in_force(self, result, moment)

  passed = @changeovers.partition_point(change => change.time.moment <= moment)
  if passed == 0 { return 0 }
  @products.find_where(product => product.name == @changeovers[passed - 1].name)
    else panic("a changeover names a product")
}

// A named change has put it in force, and no other has come since. Before any, it's the first.
pub spec fn is_in_force(schedule: Schedule, at: Int, moment: Moment) -> Bool {
  changes = schedule.changes
  if every change in changes { change.name is none or moment < change.time.moment } {
    at == 0
  } else {
    0 <= at < schedule.products.size and any change in changes {
      change.name is not none
        and change.name == schedule.products[at].name
        and change.time.moment <= moment
        and every later in changes {
          later.name is none or not (change.time.moment < later.time.moment <= moment)
        }
    }
  }
}
