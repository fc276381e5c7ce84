# Notes

## Rules that must always hold
1. Nothing is typed into a screen that matches no description, or more than one.
2. A value is typed whole or not at all. If one is too long for its field, the task is refused before
   any key is sent.
3. Nothing is submitted twice. A task sends a submitting key at most once, and never as a page turn. If its
   lookup finds nothing, the application may still be working on it, so the task goes to a person.
4. Once a task has been submitted, I'm never told that it wasn't. If the outcome is unclear, it's
   looked up or goes to a person.
5. Once a job has been shown an early answer, it never submits or reports `failed`.
6. The gateway saves a task before its submit, and after a restart takes it up with `Job.recover`, which
   never submits. The library stores nothing, so rules 3 and 4 rest on this across a restart.
7. A job never presses a key on one screen that would submit on the screen that it's waiting for.
8. Keys are only sent again if the first notice after them drops keys, and at most once for each dismissal.
   They're the same keys, on the same screen, in the same session. A page is only turned again if its
   records are as they were.
9. A task never submits, or gives me, what somebody else left on the screen, apart from a field that its
   map leaves alone on purpose. So I'm never told `refused` by a screen whose compared fields show
   somebody else's values.
10. A list comes back whole, with no page missing or repeated, or not at all. It needn't have page
    numbers, and README.md says what can go unnoticed with and without them.
11. A selection is only typed beside a row that meets every match, on the screen that was just passed in,
    and never if that reading of the list showed another matching row. With a back key, the job has read
    the list to its end.
12. A task ends, however the application behaves, as long as the gateway reports its timeouts.
13. If a map loads, all of these hold:
    - Each task that submits uses an input of its own, and fills, checks or knowingly leaves alone every
      field on its steps.
    - Each lookup matches on an input that its task's own steps fill, check or pick by.
    - Each pick's selection field is in the same row as every column of its list.
    - The step that submits only picks from a list that has a page number.

## Other rules

### Screens and values
- A screen with the wrong number of characters, or that isn't UTF-8, is unknown. A zero is a blank,
  and a mark that has one is refused.
- Fields are read and compared without the blanks around them, and otherwise exactly. So give a value
  in the form that the application shows it in. It's typed as it's given, with any blank in front.
- A value may have printable ASCII and the map's `extra_characters`, but no control characters. Its
  length is counted in characters.
- A missing, repeated or unused input is refused, and so is a blank one that the lookup matches on.

### The map
- A move only types fixed text, so a sign-on's user and password go in the map.
- A `blind_submit` names the first step that forgets a field, and the first such field in its screen's
  list. If none is forgotten, it names the last step.
- `leaves_alone` is checked in a lookup and in a task that only reads too, and may name a field twice.

### Waiting and surprises
- An unknown or ambiguous screen is waited out until the gateway's deadline, and so is the screen that
  the latest keys were sent to. So a step or a move can't lead to its own screen: describe the form and
  its answer as two.
- A notice doesn't answer keys. The screen under it, and any notice dismissed since those keys, are
  waited out too. So a notice that swallows keys costs a deadline and a new session, unless the map says
  that it `drops_keys`.
- After a notice, a job goes on where it was. After any other surprise it takes its route from the
  first step, and reads each list again from its first page. A timeout, a dead end, a wrong value or a page
  out of order also asks for a new session.
- Rule 7 only applies where a key would be pressed. An unexpected screen that's a dead end, or fails the
  first step's checks, is reported as that, and costs two surprises, unless a page turn is unanswered.

### Answers
- Apart from an early answer, a goal or a refusal only counts as the answer to the job's own step, in the
  same session. A page turn isn't a step.
- A stray jump to a goal that has no checks is an early answer too. In README.md's limits on early answers,
  a step is one of the task's own and not its lookup's, and a move is any in the map.
- Refusals are compared in a task that only reads too, and a lookup's go by the lookup's own goal.

### Sending again
- Later notices, and screens that are waited out, may come between a busy notice and the screen whose keys
  it dropped. Once those have been sent again, any notice is dismissed afresh.
- A step's checks are compared again even if rule 7 then holds its key back. The screen of a submit or a
  selection is waited out, whatever its fields show.
- A page's blank rows may have moved before it's turned again, and a screen after the last page has no
  records of its own.

### Lists and picks
- A list's blank rows are left out.
- A page number may have zeros in front. One that isn't a number, such as "1/2", is a page out of order.
- `max_page_turns` counts afresh for each list and each attempt.
- Under a `past_end_shows` or `extra_page_shows` mark, the rows have to be the last page's or blank, and
  any number has to be the last page's, or one more for `extra_page_shows`. Anything else is a page out
  of order. A list that shows its mark without being asked for more needs `last_page_shows`.
- A screen of a pick's list that fails the step's checks, or has a selection on it, is a wrong value. That
  includes a repaint, a selection in an empty row and a screen past the end.
- A pick's matches only count on a page that came in order, and a second matching row ends the job at once.
- On a pick's way back, a page's blank rows may have moved. The page just left is waited out if it hasn't
  changed. Anything but that or the page before is a page out of order.
- For a pick, a screen with a `past_end_shows` mark and rows is the last page. Any other screen past the
  end is a page after it, and its rows aren't matched.
