// The tests in this folder run the real main on a simulated machine, and share these helpers.
import server/scenarios
import ../main

pub const row_of_five = "0 0 0 a\n1 0 0 b\n2 0 0 c\n3 0 0 d\n4 0 0 e\n"

// The machine starts with `row_of_five` in a file named "scan".
pub fn with_tool(scene: fn()) {
  scenarios.run(main.main, autostart: false, files: [("scan", row_of_five)], scene)
}

// A point this far away, and this precise, leaves no lattice that has the whole scan.
pub const stray = "0.000000001 0 -9 stray\n"
