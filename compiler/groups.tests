import ../as_zoned
import ../tests/samples

const carrier = Field.arrival_carrier.alone()
const number = Field.arrival_number.alone()
const date = Field.date.alone()

fn sample_rules() -> List<Rule> { as_zoned.rules(samples.rules()) }

fn join(edit known: Groups, rows: FieldSet, columns: FieldSet) {
  var work = Join(known, sample_rules(), Split { rows, columns })
  while not work.is_finished() { work.advance(known) }
  known.add(work)
}

// Returns each class's rules, in sorted order.
fn classes_of(known: Groups, group: FieldSet) -> List<List<Int>> {
  List
    .filled_by(known.class_count(group), class => {
      var set = bit_sets.empty(known.rule_count)
      known.load(edit set, group, class)
      bit_sets.members(set)
    })
    .sorted()
}

test "cells with the same rules share a class" {
  var known = Groups(sample_rules())
  join(edit known, carrier, number)

  // The four cells make three classes, since only BA's flight numbers matter.
  expect classes_of(known, carrier | number) == [[0, 1, 2, 3], [1, 2], [1, 2, 3]]
}

test "a group has the same classes however it's put together" {
  var one = Groups(sample_rules()), other = Groups(sample_rules())
  join(edit one, carrier, number)
  join(edit one, carrier | number, date)
  join(edit other, date, carrier)
  join(edit other, number, date | carrier)
  expect classes_of(one, carrier | number | date) == classes_of(other, carrier | number | date)
}

test "sets with the same hash are told apart" {
  known = Groups(sample_rules())
  var work = Join(known, sample_rules(), Split { rows: carrier, columns: number })
  var scratch = bit_sets.empty(known.rule_count), found = List<Int>()
  for row in 0..work.row_count {
    work.grid.each_run(known, row, (span, set) => {
      match work.classes.search(known, set, u64.max_value(), edit scratch) {
        :free(key) => work.classes.examples[key] = Cell { row: u32(row), column: u32(span.start) }
        :found(class) => found.push(class)
      }
    })

    work.grid.each_run(known, row, (_, set) => {
      if work.classes.search(known, set, u64.max_value(), edit scratch) is :found(class) {
        found.push(class)
      }
    })
  }

  expect found == [0, 1, 2]
}
