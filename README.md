# Legacy Screen Navigator

A library for a C gateway, which steers an old text terminal application through a task.
