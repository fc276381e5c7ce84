# Notes

## Open questions
- **May a submit be tried again when the lookup finds nothing?** Taken as no. The application may
  still be working on it, so the task goes to a person.
- **Does "once per task" cover a restart of the gateway?** The library stores nothing, so the gateway
  has to record that it's about to submit, and begin again with `Job.recover`, which never submits.

## Rules that must always hold
1. Nothing is typed into a screen that matches no description, or more than one.
2. A value is typed whole or not at all. If one is too long for its field, the task is refused before
   any key is sent.
3. Nothing is submitted twice: a task sends a submitting key at most once.
4. Once a task has been submitted, I'm never told that it wasn't. If the outcome is unclear, it's
   looked up or goes to a person.
5. A task never submits, or gives me, what somebody else left on the screen.
6. A list comes back whole, with no page missing or repeated, or not at all.
7. A task ends, however the application behaves, as long as the gateway reports its timeouts.
