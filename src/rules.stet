// A template's lines as they were written, and what it means to meet them. Nothing here knows about
// origins, so a slip in moving the constraints there can't change it.
//
// The values of one way to fill a template come as `rows`, with a row for each slot.
import ./features { Feature, Pattern, Value }

pub data Agreement { follower: Size, leader: Size, feature: Feature }

pub data Restriction { slot: Size, pattern: Pattern }

// The template has this head's value for the feature.
pub data Gift { head: Size, feature: Feature }

pub data Rules {
  agreements: List<Agreement> = [],
  restrictions: List<Restriction> = [],
  own: List<Value> = [],
  heads: List<Size> = [],
  gifts: List<Gift> = [],
  alone: List<Size> = [],
}

// Says that no line makes the slot follow another in this feature, or lets it off.
pub spec fn Rules.leaves_loose(self, slot: Size, feature: Feature) -> Bool {
  not @alone.has(slot) and every it in @agreements { it.follower != slot or it.feature != feature }
}

// A slot's one value for a feature.
pub spec fn value_at(rows: [List<Value>], slot: Int, feature: Feature) -> Value? {
  row = try rows.get(slot)
  value = try row.first_where(it => it.feature == feature)
  if every other in row { other.feature != feature or other == value } { value } else { none }
}

// Each slot that a line names has to have a value, so a filler can't get by without the feature.
pub spec fn Rules.are_met_by(self, rows: [List<Value>]) -> Bool {
  (every it in @agreements {
    value_at(rows, it.follower, it.feature) is some(value)
      and value_at(rows, it.leader, it.feature) == value
  })
    and (every it in @restrictions {
      every named in it.pattern.values {
        value_at(rows, it.slot, named.feature) is some(value) and it.pattern.values.has(value)
      }
    })
    and (every it in @gifts { value_at(rows, it.head, it.feature) is not none })
}

// The values that the filled template has as a whole.
pub spec fn Rules.values(self, rows: [List<Value>]) -> [Value] {
  @own + @gifts.filter_map(it => value_at(rows, it.head, it.feature))
}

fn find_value(rows: [List<Value>], slot: Size, feature: Feature) -> Value? {
  claim result == value_at(rows, slot, feature)

  row = try rows.get(slot)
  value = try row.first_where(it => it.feature == feature)
  if row.any(other => other.feature == feature and other != value) { none } else { value }
}

// Returns the template's values, or none if the rows don't meet a line.
pub fn Rules.check(self, rows: [List<Value>]) -> List<Value>? {
  claim (result is not none) == @are_met_by(rows)
  claim if result is some(values) { values == @values(rows) }

  is_met = @agreements.all(it => {
    value = find_value(rows, it.follower, it.feature)
    value is not none and value == find_value(rows, it.leader, it.feature)
  })
    and @restrictions.all(it => it.pattern.values.all(named => {
      find_value(rows, it.slot, named.feature) is some(value) and it.pattern.values.has(value)
    }))
    and @gifts.all(it => find_value(rows, it.head, it.feature) is not none)

  if not is_met { return none }
  @own + @gifts.filter_map(it => find_value(rows, it.head, it.feature))
}

// Like `check`, where some slots may be blank. A blank stands for what its leader has, if anything.
pub fn Rules.check_with_blanks(self, rows: [List<Value>]) -> List<Value>? {
  for it in @agreements {
    value = find_value(rows, it.follower, it.feature) else continue
    if @inherited(rows, it.leader, it.feature) != value { return none }
  }

  for it in @restrictions {
    values = it.pattern.features().filter_map(feature => @inherited(rows, it.slot, feature))
    if not it.pattern.allows_all(values) { return none }
  }

  @own + @gifts.filter_map(it => @inherited(rows, it.head, it.feature))
}

fn Rules.inherited(self, rows: [List<Value>], slot: Size, feature: Feature) -> Value? {
  if find_value(rows, slot, feature) is some(value) { return value }
  agreement = try @agreements.first_where(it => it.follower == slot and it.feature == feature)
  @inherited(rows, agreement.leader, feature)
}
