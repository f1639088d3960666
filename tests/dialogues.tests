// Programs that wait for keys.
import ringvm { Builder, Devices, Machine, Program, Progress }

// "sale" takes 56 bytes, "ask" takes 12 and "test" takes 64.
pub fn sales() -> Program {
  var builder = Builder.new()
  builder.add("sale", [
    :print("Fare?"),
    :call("ask", 1),
    :print("Tickets?"),
    :call("ask", 2),
    :multiply(0, 1, 2),
    :return_value(0),
  ])
  builder.add("ask", [:wait_for_key(0), :print_number(0), :return_value(0)])
  builder.add("test", [:print("x".repeat(48)), :set(1, 99), :return_value(1)])
  builder.build()
}

pub fn number_of(progress: Progress) -> Int {
  :waiting(number) = progress else panic("the run should be waiting")
  number
}

pub fn finish_sale(edit machine: Machine, sale: Int, edit devices: Devices) -> Progress {
  expect machine.give_key(sale, 250, edit devices) == :waiting(sale)
  machine.give_key(sale, 3, edit devices)
}

pub fn do_sale(edit machine: Machine) {
  var devices = Devices {}
  sale = number_of(machine.begin("sale", [], edit devices))
  expect finish_sale(edit machine, sale, edit devices) == :returned(750)
}
