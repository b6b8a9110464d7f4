// The rows that the writer chose for the public page's worked examples, and their labels.

pub type Unit = plain | euros | percent

pub data Row { label: Text, unit: Unit }

// A `show` line, and where it starts in the file.
pub data Show { row: Row, offset: Size }

// The `show` lines in the file's order, by the name that each one shows.
pub data Labels { shows: Map<Text, Show> = Map() }

// Every example has these rows, and they're always money. Each is named as it is in the rules.
pub table FixedRow | default_label: Str {
  income           | "Revenu"
  tax              | "Impôt avant arrondi"
}

// Returns the row for `income`, a fact or a rule, or none if it's left out.
pub fn Labels.row_for(self, name: Str) -> Row? {
  if FixedRow.from_name(name) is some(fixed) {
    return Row { label: @label_of(fixed), unit: :euros }
  }

  @shows.get(name)?.row
}

pub fn Labels.label_of(self, fixed: FixedRow) -> Text {
  @shows.get(fixed.name)?.row.label else fixed.default_label
}

// Returns the first `show` whose label is on an earlier one, or on a row that has kept its default.
pub fn Labels.find_clash(self) -> Show? {
  // A reader never meets two rows with one label.
  claim every a: Text, b: Text {
    if result is none and a != b { not @share_a_label(a, b) }
  }

  var taken = Set<Text>()
  for fixed in FixedRow.all {
    if not @shows.has(fixed.name) { taken.add(fixed.default_label) }
  }

  for _, show in @shows {
    invariant every a: Text {
      if not _rest.has(a) and @row_for(a) is some(row) { taken.has(row.label) }
    }

    invariant every a: Text, b: Text {
      if a != b and not _rest.has(a) and not _rest.has(b) { not @share_a_label(a, b) }
    }

    if taken.has(show.row.label) { return show }
    taken.add(show.row.label)
  }

  none
}

spec fn Labels.share_a_label(self, a: Str, b: Str) -> Bool {
  @row_for(a) is some(first) and @row_for(b) is some(second) and first.label == second.label
}
