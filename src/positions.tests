import ./numbers { max_number }

type Few = Int where 0 <= it <= 5
type Step = arrive(Few) | remove(u8, Few)

test "positions agree with a plain list" (steps: List<Step>) {
  var positions = Positions.new(), model = List<Int>(), arrivals = 0
  for step in steps {
    match step {
      :arrive(amount) => {
        positions.grow_to(model.size + amount)
        model += List.filled_by(amount, index => arrivals + index + 1)
        arrivals += amount
      }
      :remove(choice, wanted) => if not model.is_empty() {
        index = Int(choice) % model.size
        amount = min(wanted, model.size - index)
        positions.remove(index + 1, amount)
        model.remove_range(index, index + amount)
      }
    }

    expect positions.count == model.size and positions.next_serial() == arrivals + 1
    for index, serial in model { expect positions.serial_at(index + 1) == serial }
    for serial in 1..=arrivals + 1 {
      expect Int(positions.position_of(serial) else 0) == (model.find(serial) else -1) + 1
    }
  }
}

test "the largest mailbox costs no more than a small one" {
  var positions = Positions.new()
  positions.grow_to(max_number)
  positions.remove(2, 4_000_000_000)
  positions.remove(3, 1)
  expect [1, 2, 3].map(position => Int(positions.serial_at(position)))
    == [1, 4_000_000_002, 4_000_000_004]
}
