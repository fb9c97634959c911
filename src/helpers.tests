// What the tests of a saved ledger share.
import server/scenarios
import ./main

fn main_with_frequent_snapshots() -> u8 {
  main.run(min_log_growth: 1) catch _ { return 2 }
  0
}

// Runs the real server with --data, and has it take a snapshot every few commands.
pub fn with_frequent_snapshots(autostart: Bool = true, scenario: fn()) {
  settings = ["--listen", "127.0.0.1:8090", "--data", "kept"]
  scenarios.run(main_with_frequent_snapshots, autostart: autostart, settings: settings, scenario)
}
