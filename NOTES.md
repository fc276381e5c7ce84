# Notes

## Open questions
- **May a submit be tried again when the lookup finds nothing?** Taken as no. The application may
  still be working on it, so the task goes to a person.
- **Does "once per task" cover a restart of the gateway?** The library stores nothing, so the gateway
  has to record that it's about to submit, and begin again with `Job.recover`, which never submits.
- **Must every list have page numbers?** Taken as no, since many old screens have none. But without
  them, a page that the application skips can't be noticed, and a list with two identical pages fails.
  With or without them, rows that shift while a list is being read aren't noticed.
- **Must a task account for every field on its way to a submit?** Taken as no, since a task that
  changes a phone number has to leave the address alone. A map is only refused (`blind_submit`) if
  nothing ties the submitted screen to the task. So rule 5 still rests on the map where a form has a
  field that the task neither fills nor checks later.

## Rules that must always hold
1. Nothing is typed into a screen that matches no description, or more than one.
2. A value is typed whole or not at all. If one is too long for its field, the task is refused before
   any key is sent.
3. Nothing is submitted twice: a task sends a submitting key at most once.
4. Once a task has been submitted, I'm never told that it wasn't. If the outcome is unclear, it's
   looked up or goes to a person.
5. A task never submits, or gives me, what somebody else left on the screen.
6. A list comes back whole, with no page missing or repeated, or not at all.
7. A task ends, however the application behaves, as long as the gateway reports its timeouts.

## Other rules
- An unknown or ambiguous screen is waited out until the gateway's deadline, and so is the screen that
  the latest keys were sent to. So a step or a move can't lead to its own screen: describe the form and
  its answer as two.
- Each timeout, notice, unexpected screen, dead end, wrong value and page out of order uses up one of
  `max_surprises`. A lookup gets as many again.
- After a notice, a job goes on where it was. After any other surprise it takes its route from the
  first step, and reads its list again. A timeout, a dead end, a wrong value or a page out of order
  also asks for a new session.
- A goal or a refusal only counts as the answer to the job's own step, in the same session.
- A value may have printable ASCII and the map's `extra_characters`, but no control characters. Its
  length is counted in characters, and it also has to fit each field that it's only compared with.
- A missing, repeated or unused input is refused, and so is a blank one that the lookup matches on.
- Fields are read and compared without the blanks around them, and otherwise exactly. So give a value
  in the form that the application shows it in.
- A screen with the wrong number of characters, or that isn't UTF-8, is unknown. A zero is a blank.
- A list's blank rows are left out. A lookup stops at the first page that has a match.
- A page that has a `past_end_shows` mark and the previous page's rows isn't kept again, even if its
  number has gone up by one. A true last page with the same rows would be lost if the application
  skipped straight past it.
- A move only types fixed text, so a sign-on's user and password go in the map.
