// Taking over a chip as it is.

import clocktree { Rate, Refusal }
import ./helpers/board { Board, mhz }

// 24 MHz * 25 / 7 feeds the UART, unless its switch is on the crystal.
fn uart_board(factor: Int, divisor: Int, input: Int, is_running: Bool = true) -> Board {
  var board = Board(24 * mhz)
  board.multiplier("pll", "crystal", (10, 50), (400 * mhz, 1200 * mhz), set_to: factor)
  board.divider("divider", "pll", (1, 16), set_to: divisor)
  board.switch("switch", ["crystal", "divider"], set_to: input)
  board.device("uart", "switch", 100 * mhz, is_running)
  board
}

fn uart_rate(take board: Board) -> Rate? {
  clocks = board.attach()
  expect board.writes == []
  clocks.rate(clocks.find_device("uart") else panic("there's a UART"))
}

expect uart_rate(uart_board(25, 7, 1)) == Rate(600 * mhz, 7)
expect uart_rate(uart_board(25, 7, 0)) == Rate(24 * mhz)

test "a multiplier that's off may hold any value, and gives no rate" {
  expect uart_rate(uart_board(0, 7, 0)) == Rate(24 * mhz)
  expect uart_rate(uart_board(0, 7, 1, is_running: false)) is none
}

test "a stopped device may be offered more than its limit" {
  expect uart_rate(uart_board(25, 1, 1, is_running: false)) == Rate(600 * mhz)
}

test "a chip that already breaks a rule is refused" {
  expect uart_rate(uart_board(25, 5, 1)) fails Refusal { name: "uart", reason: :too_fast }
  expect uart_rate(uart_board(0, 7, 1)) fails Refusal { name: "uart", reason: :no_source }
}

test "a chip is refused if a register is out of range" {
  expect uart_rate(uart_board(51, 16, 1)) fails Refusal { name: "pll", reason: :bad_setting }
  expect uart_rate(uart_board(25, 0, 1)) fails Refusal { name: "divider", reason: :bad_setting }
  expect uart_rate(uart_board(25, 7, 2)) fails Refusal { name: "switch", reason: :bad_setting }
}

test "only devices are found by name" {
  var board = uart_board(25, 7, 1)
  clocks = board.attach()
  expect clocks.find_device("uart") is some(uart) and clocks.is_running(uart)
  expect clocks.find_device("pll") is none
}
