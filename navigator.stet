// Steers a text terminal application through a task. The gateway keeps the session and the clock.

import ./src/chart

pub type Chart = chart.Chart
