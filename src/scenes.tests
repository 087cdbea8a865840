// The servers that tests start from. Each is the real one, on a simulated network, disk and clock.
import server/scenarios { Checkpoint }
import ./engineer { put_amplifier, put_crystal }
import ./main
import ./samples

pub fn with_server(scenario: fn()) { scenarios.run(main.main, scenario) }

// It has the crystal X16 and the amplifier U1.
pub fn with_pair(scenario: fn()) {
  with_server(() => {
    expect put_crystal("X16", samples.crystal()).status() == 201
    expect put_amplifier("U1", samples.amplifier()).status() == 201
    scenario()
  })
}

// It has the crystals W32, X16 and X25, and the amplifiers RTC, U1 and U3.
pub fn with_parts(scenario: fn()) {
  with_pair(() => {
    expect put_crystal("X25", samples.faster_crystal()).status() == 201
    expect put_crystal("W32", samples.watch_crystal()).status() == 201
    expect put_amplifier("U3", samples.strong_amplifier()).status() == 201
    expect put_amplifier("RTC", samples.watch_amplifier()).status() == 201
    scenario()
  })
}

pub data Work { searches: Int = 0, sweeps: Int = 0 }

// The server logs each search and sweep that it makes, and none that it had kept.
pub fn work_since(since: Checkpoint) -> Work {
  lines = since.log_lines()
  Work {
    searches: lines.count(line => line.contains("choosing")),
    sweeps: lines.count(line => line.contains("sweeping")),
  }
}
