# Notes

## Open questions
- Should a value that's too long for a refusal's field be refused at the start, as for any other field that
  it's compared with? I let the task start, since it can still be carried out. But a refusal that shows the
  value cut short is then a wrong value.

## Rules that must always hold
1. Nothing is typed into a screen that matches no description, or more than one.
2. A value is typed whole or not at all. If one is too long for its field, the task is refused before
   any key is sent.
3. Nothing is submitted twice: a task sends a submitting key at most once.
4. Once a task has been submitted, I'm never told that it wasn't. If the outcome is unclear, it's
   looked up or goes to a person.
5. A task never submits, or gives me, what somebody else left on the screen, apart from a field that its
   map leaves alone on purpose.
6. A list comes back whole, with no page missing or repeated, or not at all. It needn't have page
   numbers, and README.md says what can go unnoticed with and without them.
7. A task ends, however the application behaves, as long as the gateway reports its timeouts.
8. A job never presses a key on one screen that would submit on the screen that it's waiting for.
9. If a map loads, each task that submits uses an input of its own, and fills, checks or knowingly
   leaves alone every field on its steps.
10. A submit is never tried again because its lookup found nothing. The application may still be working
    on it, so the task goes to a person.
11. The gateway saves a task before its submit, and after a restart takes it up with `Job.recover`, which
    never submits. The library stores nothing, so rules 3 and 4 rest on this across a restart.
12. A selection is only typed beside a row that meets every match, on the screen that was just passed in.
13. A job never picks if that reading of the list showed another matching row. With a back key, it has
    read the list to its end.
14. Paging never submits, in either direction. Rules 3 and 7 hold for a task that picks too.
15. Keys are only sent again if the first notice after them drops keys, and at most once for each dismissal.
16. They're the same keys, on the same screen, in the same session. A page is only turned again if its
    records are as they were.
17. If a map loads, each pick's selection field is in the same row as every column of its list.
18. Once a job has been shown an early answer, it never submits or reports `failed`.
19. I'm never told `refused` by a screen whose compared fields show somebody else's values.
20. If a map loads, the step that submits only picks from a list that has a page number.
21. If a map loads, each lookup matches on an input that its task's own steps fill, check or pick by.

## Other rules
- An unknown or ambiguous screen is waited out until the gateway's deadline, and so is the screen that
  the latest keys were sent to. So a step or a move can't lead to its own screen: describe the form and
  its answer as two.
- A notice doesn't answer keys. The screen under it, and any notice dismissed since those keys, are
  waited out too. So a notice that swallows keys costs a deadline and a new session, unless the map says
  that it `drops_keys`.
- If such a notice is the first to be dismissed since the latest move, step or page turn, that's sent again
  when its screen comes back, for no surprise and no page turn. Later notices, and screens that are waited
  out, may come between. After that, any notice is dismissed afresh.
- A page is turned again where it would be waited out, unless its records have changed, which is a page out
  of order. Its blank rows may have moved, and a screen after the last page has no records of its own.
- A submit, a pick's selection and a notice's dismissal are never sent again. Their screens are waited out,
  whatever their fields show. A busy notice relaxes neither rule 3 nor rule 8.
- Any other step's checks have to hold again, or it's a wrong value. If they do, and rule 8 holds its key
  back, the screen is waited out. So is the screen of a move that rule 8 keeps from being sent again.
- Each timeout, notice, unexpected screen, dead end, wrong value and page out of order uses up one of
  `max_surprises`. A lookup gets as many again.
- After a notice, a job goes on where it was. After any other surprise it takes its route from the
  first step, and reads each list again from its first page. A timeout, a dead end, a wrong value or a page
  out of order also asks for a new session, and so does an unexpected screen during a page turn, or a notice
  or an unexpected screen whose key rule 8 holds back.
- Rule 8 only applies where a key would be pressed. An unexpected screen that's a dead end, or fails the
  first step's checks, is reported as that, and costs two surprises, unless a page turn is unanswered.
- Apart from an early answer, a goal or a refusal only counts as the answer to the job's own step, in the
  same session. A page turn isn't a step.
- A stray jump to a goal that has no checks is an early answer too. In README.md's limits on early answers,
  a step is one of the task's own and not its lookup's, and a move is any in the map.
- Refusals are compared in a task that only reads too, and a lookup's go by the lookup's own goal.
- A value may have printable ASCII and the map's `extra_characters`, but no control characters. Its
  length is counted in characters, and it also has to fit each field that it's only compared with, apart
  from a refusal's.
- A missing, repeated or unused input is refused, and so is a blank one that the lookup or a pick
  matches on.
- Fields are read and compared without the blanks around them, and otherwise exactly. So give a value
  in the form that the application shows it in.
- A screen with the wrong number of characters, or that isn't UTF-8, is unknown. A zero is a blank,
  and a mark that has one is refused.
- A list's blank rows are left out. A lookup stops at the first page that has a match.
- Under a `past_end_shows` or `extra_page_shows` mark, the rows have to be the last page's or blank, and
  any number has to be the last page's, or one more for `extra_page_shows`. Anything else is a page out
  of order. A list that shows its mark without being asked for more needs `last_page_shows`.
- A pick turns pages by the same rules as any list, and a turn types nothing. Each screen of its list has
  to meet the step's checks, with only blanks and underscores in its selection fields, or it's a wrong
  value. That includes a repaint, an empty row and a screen past the end.
- A pick's matches only count on a page that came in order, so not on a repaint, even one that has changed.
  A second matching row ends the job at once (`several_rows`), and so does a list with none (`no_such_row`).
- On the way back, each page has to show the rows and any number that it had, though its blank rows may
  have moved. The page just left is waited out if it hasn't changed. Anything else is a page out of order.
- For a pick, a screen with a `past_end_shows` mark and rows is the last page. Any other screen past the
  end is a page after it, and its rows aren't matched.
- Turns in both directions count against `max_page_turns`, afresh for each list and each attempt.
- A `blind_submit` names the first step that forgets a field, and the first such field in its screen's
  list. If none is forgotten, it names the last step. `leaves_alone` is checked in a lookup and in a task
  that only reads too, and may name a field twice.
- A move only types fixed text, so a sign-on's user and password go in the map.
