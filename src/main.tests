// What the tests in end_to_end/ share. They run the whole command, and there's a file for each
// topic.
import server/scenarios { CommandResult, run_command, write_file }

pub const three_in_line = "speed 1\ntrail Gate, Pond, Ridge\n"
pub const ring = "speed 1\ntrail Gate, Old Oak, Pond, Gate\n"
pub const campground = "speed 2\ntrail Gate, Old Oak, Pond, Meadow, Gate\ntrail Pond, Ridge, Tower\nlookout Tower: Meadow\nlookout Tower: Pond\n"

pub fn grid_rows() -> List<List<Text>> {
  "ABCDEFGH".char_list().map(letter => List.filled_by(8, i => "{letter}{i + 1}"))
}

pub fn grid_map(speed: Int) -> Text {
  rows = grid_rows()
  columns = List.filled_by(8, i => rows.map(row => row[i]))
  "speed {speed}\n" + (rows + columns).map(line => "trail {line.join(", ")}\n").join("")
}

// Runs a scene on a simulated machine, on which the file "ring" holds that map.
pub fn with_tool(scene: fn()) {
  scenarios.run(main, autostart: false, files: [("ring", ring)], scene)
}

pub fn solve_map(map: Str) -> CommandResult { run_command("-", input: map) }

// This leaves the map in map.txt.
pub fn check_answer(map: Str, answer: Str, options: Str = "") -> CommandResult {
  write_file("map.txt", map)
  run_command("map.txt --check - {options}", input: answer)
}

// The message is all that was printed. Exit code 1 is for a mistake in the map or the answer.
pub fn expect_refusal(ran: CommandResult, message: Str, exit_code: u8 = 1) {
  expect ran == CommandResult { exit_code, stderr: "pony: {message}\n" }
}

// Reads a line such as "Ranger 1 walks from 3 to 4", in which the clearings' names are numbers.
pub fn read_move(line: Str) -> (Int, Int) {
  numbers = line.words().filter_map(word => word.to_int())
  (numbers[1], numbers[numbers.size - 1])
}
