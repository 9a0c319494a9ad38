// Fields for numbers. Each finds its limits in the type of its `amount`, refuses what's outside
// them, and says so. The amounts are in the rules' own units, such as tenths of a second.
import ../rules/within { Within }
import ./entry { Entry }

type OnePlace<least, most> = Decimal(1) where least <= it.units <= most
type TwoPlaces<least, most> = Decimal(2) where least <= it.units <= most

const precisions = ["a whole number", "up to one decimal place", "up to two decimal places"]

fn takes(least: Int, most: Int, places: Int, unit: Str) -> Text {
  "Enter from {written(least, places)} to {written(most, places)} {unit}. Use {precisions[places]}."
}

fn written(units: Int, places: Int) -> Text {
  (F64(units) / F64(10.pow(places))).to_fixed(2).without_trailing_zeros()
}

expect takes(1, 36_000, 1, "seconds")
  == "Enter from 0.1 to 3600 seconds. Use up to one decimal place."

pub view WholeEntry<least, most>(
  label: Str,
  unit: Str,
  amount: Within<least, most>,
  on.entry: Within<least, most>,
) {
  <Entry
    label={label}
    takes={takes(least, most, 0, unit)}
    inputmode="numeric"
    value={amount}
    on.change={on.entry(value)}
  />
}

pub view SecondsEntry<least, most>(
  label: Str,
  amount: Within<least, most>,
  is_bare: Bool = false,
  on.entry: Within<least, most>,
) {
  <Entry
    label={label}
    takes={takes(least, most, 1, "seconds")}
    is_bare={is_bare}
    inputmode="decimal"
    value={OnePlace<least, most>.units(amount)}
    on.change={on.entry(value.units)}
  />
}

// It can be left blank.
pub view OptionalSecondsEntry<least, most>(
  label: Str,
  amount: Within<least, most>?,
  on.entry: Within<least, most>?,
) {
  <Entry
    label={label}
    takes={takes(least, most, 1, "seconds")}
    is_optional
    inputmode="decimal"
    placeholder="None"
    value={amount.map(it => OnePlace<least, most>.units(it))}
    on.change={on.entry(value?.units)}
  />
}

pub view MetresEntry<least, most>(
  label: Str,
  unit: Str = "metres",
  amount: Within<least, most>,
  on.entry: Within<least, most>,
) {
  <Entry
    label={label}
    takes={takes(least, most, 2, unit)}
    inputmode="decimal"
    value={TwoPlaces<least, most>.units(amount)}
    on.change={on.entry(value.units)}
  />
}
