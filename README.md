# Legacy Screen Navigator

This library lets a C program, which it calls the gateway, carry out tasks in an old application that only
offers text screens. You give it a map of those screens, and then each screen that arrives, and it tells you
what to type. It finds its way, fills in forms, pages through lists, picks rows and recovers from surprises,
without submitting anything twice. It does no input or output, so you keep the session and the clock.

## Make one transfer

This program makes a transfer in the pretend bank in example/. Save it as transfer.c, beside this page.

```c
#include "gateway.h"

int main(void) {
  // Check the map of the bank's screens. A map that has been checked is a chart.
  nav_ChartOrMapError chart = nav_Chart_new(&bank_map);
  if (chart.kind != nav_ChartOrMapError_ok) return 1;

  // Start one of the map's tasks. One run of a task is a job.
  nav_Input inputs[] = {
    input("from", "1001"), input("to", "2002"), input("amount", "25.00"), input("reference", "R1"),
  };
  nav_Limits limits = {.max_surprises = 3, .max_page_turns = 50};
  nav_JobOrStartError job = nav_Job_start(&chart.ok, str("transfer"), (nav_InputSlice){inputs, 4}, &limits);
  if (job.kind != nav_JobOrStartError_ok) return 1;

  // The example's run_job passes each screen to nav_Job_see, and sends the keys that it gives.
  Terminal terminal = {0};
  terminal_connect(&terminal);
  nav_Outcome outcome = run_job(&job.ok, &terminal, stdout);
  if (outcome.kind != nav_Outcome_done) return 1;

  nav_Str amount = nav_Reading_field(&outcome.done, str("amount")).value;
  printf("The bank posted %.*s.\n", (int)amount.size, amount.data);

  nav_drop_Outcome(&outcome);
  nav_drop_Job(&job.ok);
  nav_drop_Chart(&chart.ok);
}
```

Build the library and the program, and run it:

```sh
stet build navigator.stet --lib c --name nav -o out
cc -Iout -Iexample transfer.c example/bank_map.c example/gateway.c example/terminal.c \
  out/nav_rt.c out/libnav.a -pthread -o out/transfer
out/transfer
```

The program prints this:

```text
  keys on sign on
  keys on menu
  keys on transfer
  SUBMIT on confirm
The bank posted 25.00.
```

To write your own gateway, start from [example/bank_map.c](example/bank_map.c), which is the map, and
[example/gateway.c](example/gateway.c), which has `run_job`. out/nav.h documents each type and call. When
you ship, write `stet release` in place of `stet build`, which also proves the library's claims.

With example/demo.c in place of transfer.c, the bank misbehaves, and the program prints
[example/demo.txt](example/demo.txt).

## What you can rely on

It's proved that a job only gives keys for a screen that matches exactly one description, types each value
whole, gives `submit` at most once, and never reports `failed` after that. It's only tested that a job gets
its task done, and that it always ends. Nothing checks that your map is true to the application.

The rest of this page is the fine print. It says how to [run a task](#running-a-task) and
[write a map](#the-map), and then gives the [limits](#limits), all that's [proved](#whats-proved), and all
that's [only tested](#whats-only-tested). Read the limits before you move real money.

## Running a task

Call `nav_Job_start` with the task's inputs, set a deadline, and call `nav_Job_see` with the screen
that's showing. A screen is all of its characters in UTF-8, with nothing between the rows. Only pass one
once the keyboard is unlocked, and act on the answer before you take another.

| The action | What you do |
|-|-|
| `send` | Type the entries, press the key, set a new deadline, and pass in the next screen. |
| `submit` | Do the same, but first save the task and its inputs durably. After a crash, pass those to `nav_Job_recover`, which never submits. |
| `wait` | Send nothing, leave the deadline as it is, and pass in the next screen. |
| `reconnect` | Open a new session, set a new deadline, and pass in its first screen. |
| `finished` | Take the outcome. |

If the deadline passes or the session drops, call `nav_Job_timed_out`, which also gives an action.
`nav_Job_give_up` ends a job early. Each timeout, notice, unexpected screen, dead end, wrong value and page
out of order uses up one of `max_surprises`, and a lookup gets as many again.

| The outcome | What it means |
|-|-|
| `done` | The goal's screen came. You get its fields, and a task that only reads gets all of its list. |
| `found` | The answer to the submit was unclear, but the lookup found the record. |
| `refused` | The application said no. You get that screen's fields. |
| `failed` | Nothing was submitted, so it's safe to run the task again. |
| `needs_person` | It may or may not have gone through. Don't run it again. |

After `failed` or `needs_person`, open a new session before the next job, since an answer may still
be on its way. Free what you're given with its `nav_drop_` function. Threads may share a chart, but
not a job. Names and the map's texts have to be valid UTF-8, or the call aborts. Screens and input
values may be any bytes.

## The map

`nav_Chart_new` checks a map, and says where any fault is. Rows and columns count from 1, and keys
are numbers of your own choice.

- A **screen** has marks that identify it, fields, and moves that lead to other screens. It may hold
  a list, or be a notice that's dismissed by a key. List **every** key that can change data in its
  `submit_keys`, since that's all that the library knows of them. Only a notice may say that it
  `drops_keys` (`not_a_notice`).
- A **list** has a mark that says where it ends. A mark of any kind that shares a cell with one of the
  list's columns, in any of its rows, is refused (`mark_among_rows`) unless it's all blanks. Such a blank
  mark doesn't end the list while any column of that record shows something, though an `other_pages_show`
  mark is read by its own cells alone. Give the field of the page number if there is one.
- A **task** has a route of steps. Each checks some fields, fills others and presses a key. The
  library finds the shortest way to the first step. Fill every field that matters, even with a blank,
  since a form may hold what somebody left there. Check the values on a confirmation screen.
- A step's `leaves_alone` names the fields that it neither types into nor compares, on purpose, such as
  the address when a phone number is changed. Each has to be a field of its screen (`no_such_field`) that
  the step doesn't fill or check (`not_left_alone`).
- A route's **refusals** are the screens by which the application says no. If a refusal's field has the name
  of one that the route's goal checks against an input, it has to show that input or be blank. Otherwise
  it's `wrong_value`.
- A task that submits is refused as `blind_submit` unless all of these hold:
  - Each step fills, checks or leaves alone every field of its screen. A list's columns don't count, and
    a lookup's steps needn't do this.
  - At least one step fills or checks an input, or picks by one. The goal's checks and the lookup don't
    count.
  - If only the last step does, it fills or checks every field of its screen, and leaves none alone.
- A task that submits may have a **lookup**, which is a route to where its record would be. Match on
  a reference that no other task uses. If it finds nothing, the task goes to a person, and is never
  submitted again. At least one input in its matches has to be filled, checked or picked by in the task's
  own steps (`vague_lookup`).

### Picking a row

Any step but a route's first may have a **pick**, even the one that submits, or one in a lookup. The job
turns the pages of that screen's list until it has the row. Then it types the step's fills, types the
pick's text beside the row, and presses the step's key. The example's "show payee" does this.

- `matches` says what the row's columns have to show. At least one is an input, and no such input may be blank.
- `selection` is the field to type into. Give it in the list's top row.
- `text` is what to type there, such as "S".
- `back_key` is the key that shows the previous page, if there is one. It can't be a submitting key.

With no back key, the job picks on the first page that has a match. With one, it reads the whole list first,
and then goes back to the row's page. Each page has to be as it was. Turns in both directions count against
`max_page_turns`, so allow twice the list's pages.

A second matching row gives `failed(several_rows)`, and a list with none gives `failed(no_such_row)`. The
job tries neither again, and in a lookup both are `needs_person`. Every page has to meet the step's
checks, with only blanks and underscores in its selection fields. A pick's pages aren't in the outcome.

A map is refused as `bad_pick` if the screen has no list, the step is its route's first, no match uses an
input, the text is blank, or the selection field isn't in the same row as every column of the list. In every
row, the selection field has to be on the grid (`off_the_grid`) and clear of the step's fills.

The step that submits can only pick from a list that has a page number, or the map is `bad_pick` too.

## When the application misbehaves

### An early answer

An application may carry a task out before it's submitted. So after a step and until the submit, the goal's
screen with its checks holding gives `needs_person(early_answer)`, whatever came between. The limits give
[three exceptions](#early-answers-that-are-missed).

### A busy application

Say that a notice `drops_keys` if it means that the application has thrown away what it was sent, like the
example's "SYSTEM BUSY". If it's the first notice that a job dismisses after sending keys, and the screen
that it sent them to comes back, it sends them once more. That goes for moves, steps and page turns in either
direction. The notice costs its usual surprise, and sending again costs no surprise and no page turn. A
step's checks have to hold again, or it's `wrong_value`. A page has to show the records that were read from
it, in order, or it's `page_out_of_order`.

In these cases nothing is sent again, and the screen is waited out:

- The submit is never sent again. If no answer comes, the task goes to its lookup or a person.
- A key is held back if it submits on the awaited screen, as a form's Enter does if Enter also confirms.
- A pick's selection isn't typed again, since the rows may have moved.
- A notice's dismissing key isn't pressed again.
- If an ordinary notice came first, a later busy notice may only have dropped its dismissal.

### A key that also submits

Say that Enter both dismisses a notice and confirms a payment. If the notice comes just ahead of the
confirmation, its Enter could land there. So while a job waits for the screen that its latest move, step
or page turn should lead to, it presses no key elsewhere that submits on that screen. It gives
`reconnect(unexpected_screen)` instead, for one surprise. Like any new session, that ends the job if no
surprise is left, and after the submit it leads to the lookup or a person. If the key would only have been
sent again after a busy notice, the job just waits.

**A notice that always comes just there** would fail the task, since every session meets it. Give it
another dismissing key if it takes one. Otherwise describe it as an ordinary screen, with no
`dismiss_key`, and give the route a step that presses Enter on it, between the form and the confirmation.
That's only safe if the application waits for that Enter before it shows the confirmation. If other
notices look like this one, tell them apart by `marks` and `unless`.

### A stray screen during a page turn

A late page could pass for the first of another reading. So while a page turn is unanswered, an unexpected
screen gives `reconnect(unexpected_screen)`, for one surprise, even if it's a dead end or a refusal.

## Limits

### What the map has to get right

- Nothing checks that your map is true to the application. If a screen's description lacks a field, or a
  step leaves alone one that matters, what somebody else left there may be submitted.
- A task that only reads sends along whatever was left in a field that no step mentions, and so does a lookup.
- A map still loads with a selection field inside a column, or with a list's columns in different rows if
  nothing picks from it.
- A record can pass for a notice's mark, as the reference "SYSTEM BUSY" might. Its page then matches two
  descriptions, and can't be read. So give such a notice an `unless`, such as the list's title.
- Only say `drops_keys` of a notice that always does. If the first keys get through after all, the second
  land on whatever comes next, and a list without page numbers could lose a page unnoticed.

### Answers that can mislead

- A dropped submit is `done` if its goal has no checks and comes anyway.
- A refusal is taken on trust if it has no fields that are compared with inputs, or if they're all blank.
- A value that's too long only for a refusal's field still starts its task. A refusal that shows it cut
  short is `wrong_value`.

### Early answers that are missed

In these cases the goal's screen doesn't give `early_answer`, and the job may still submit, or report `failed`:

- The job hasn't taken a step yet, so the screen is taken for one that an earlier task left.
- The goal checks no input, and the job has taken no step in this session.
- The goal is also a step's screen, or a move leads to it. Such a goal only counts while the job waits for
  its next step's screen, and only if it's neither that screen nor the one that was just keyed.

So give a task that submits a goal of its own, and check an input there.

### Keys that land on another screen

The library only knows the screens that you pass in, and not the one that a key lands on if the application
changes it unasked. It holds back a key that would submit on the awaited screen, but can't catch one that
lands on any other:

- The application may go to a confirmation that the map doesn't lead to, or stay on one that the job has
  tried to leave.
- A job may leave a stray screen by a harmless key, and then it waits for where that key leads. If the
  earlier confirmation still comes, a later Enter may land on it.
- A notice's Enter may land on an awaited form, where it doesn't submit but brings the confirmation. The
  Enter that the job then sends for the form lands on that. The same goes for an Enter that's sent again
  after a notice that didn't really drop the first.

Nor does it know of a key that's missing from `submit_keys`. In each case a payment may be made with no
`submit`, and then be made again or reported as `failed`. So dismiss and move by keys that submit
nowhere, if the application has any.

### What can go unnoticed in a list

A list needn't have page numbers, but without them a job can only compare rows:

- A page that the application skips isn't noticed, and nor is a list that opens past its first page. The
  job is `done` with those records missing.
- A page that comes again with a changed row is taken for a new one, so its other records come twice.
  That includes one that comes back after a busy notice.
- Two pages with the same rows are taken for one page shown twice, so such a list can't be read. If a
  notice wrongly says that the turn between them was dropped, the second is turned, and its records are lost.

Even with numbers, rows that shift or overlap between pages aren't noticed. If a record is added or
removed while the list is read, or each page repeats a row of the one before, the job is `done` with
records missing or repeated. And a list that opens past its only page, with a `past_end_shows` mark and no
rows, passes for an empty one. A lookup that misses its record in any of these ways goes to a person.

A list's fields come from its last screen, so one that only the first page shows is blank in the outcome.

### Picking the wrong row

- With no back key, a job never sees the pages after its first match. Only leave the key out where matches
  are unique, as with an account number.
- A name that fills its column matches any longer one that begins with it. In a column of twelve cells,
  "ACME TRADING" picks "ACME TRADING 2".
- A pick has the blind spots of any list. If it misses a row, it may say `no_such_row`, or pick one of two that
  match. If it sees its row twice, it says `several_rows`.
- Without page numbers, a repaint with a changed row passes for the page that was asked for, so a selection
  could land on the page that really comes.

Where the application shows what was picked, check that in the next step, before the one that submits.

### Time and memory

On a map of 2,000 screens, starting a job takes about 1 ms, and each screen up to about 0.1 ms. A list
of a million records takes about 4 s and 450 MB. Picking from its first page with a back key takes about
twice as long, and no more memory.

`nav_Reading_field` takes time in proportion to the records, so call it outside a loop over them.

## What's proved

These hold for any map that's accepted, and any screens and timeouts in any order. They share two gaps:

- **Lists without page numbers.** There a "page" is whatever the job took for one. Telling a new page from a
  repaint is only tested, and a repaint with a changed row does pass for a new page.
- **Timeouts.** The rules on when a job gives up, and for what reason, are proved for `nav_Job_see`. That a
  timeout doesn't end a job too soon, or with the wrong reason, is only tested.

### What's typed

- Keys are only given for a screen that matches exactly one description.
- They're a step of the task or its lookup, one of that screen's moves, its dismissing key, its next-page
  key or a pick's back key. Loading a map drops or changes none of its steps, checks, fills, picks or
  matches.
- A job only starts if each value fits every field that it's typed into or compared with, apart from a
  refusal's. A step or a move types each of its values whole, with blanks to the end of the field.
- A step is only taken on its own screen, if all of its checks hold there. Each but the first follows
  the job's own previous step, in the same session. Only notices, waits, keys that are sent again and its
  own pick's page turns come between.
- A screen that has been given keys gets no more until the job has keyed another screen or asked for a
  new session. The exceptions are a list that shows a new page, and keys that are sent again.

### Sending again

These rules don't cover starting the route over after a surprise, which may repeat anything but the submit.

- Keys are only sent again if the first notice that was dismissed since drops keys, and at most once for
  each dismissal. They're the job's latest move, step or page turn, with the same entries, on the same
  screen and in the same session.
- A submit, a selection and a dismissal are never sent again.
- A step's checks hold again, and a page that's turned again meets its checks too. That page has the records
  that were read from it, in order. The job stays where it was, with no page kept and no turn counted.

### Picking

- A step that picks types its fills, and then its text in one selection field. That field is as far below
  the top one as a row that meets every match, on the screen that was just passed in. No input that it
  matches on is blank. The top selection field is in the same row as every column of its list.
- No other row on that screen matches, and nor did one on any other page that this attempt read. A match
  that only shows up when a page is repainted isn't counted. With a back key, the list has shown its end.
- A page is only turned or picked from if it meets the step's checks, and has only blanks and underscores
  in its selection fields. Numbered pages run from 1 with none skipped. On the way back, each page is the
  one before, with the rows and any number that it had.
- If the step that submits picks, its list has a page number.
- A page turn types nothing and never submits. Each list and each attempt starts with no pages and no turns.
- `several_rows` needs a second matching row on a page that came in order. `no_such_row` needs the list's
  end, with no match on any page that this attempt read.

### Submitting

- A task that submits fills, checks or picks by an input in at least one of its steps, and each step fills,
  checks or leaves alone every field that the map gives its screen.
- A key in the screen's `submit_keys` is always given as `submit`, and a job does that at most once.
  One from `nav_Job_recover` never does.
- While a job waits for the screen that its latest move, step or page turn should lead to, it gives no
  other screen a key that's in the awaited one's `submit_keys`.
- A job that has submitted never reports `failed`, and a task that submits isn't `done` before it has
  submitted. Once a job has an outcome, every later call gives that outcome.
- After a step and until the submit, the goal's screen with its checks holding sends the task to a person,
  whatever came between, apart from [those that are missed](#early-answers-that-are-missed). The job then never
  submits or reports `failed`. No other screen gives `early_answer`.

### Answers

- `done` and `found` only come from the goal's screen, after the job's own last step, with all of the
  goal's checks holding. `refused` only comes from one of the route's refusals, after one of the job's
  own steps, with the job's own input or a blank in each compared field. Each has the fields that the
  screen shows.
- `found` needs one row that meets all of the lookup's matches, or the screen itself if it has no list.
  No input that it matches on is blank. A lookup never pages past such a row, or says `not_found` on it
  or before its list's end.
- A lookup matches on at least one input that the task's own steps fill, check or pick by.
- A list is only `done` on a page that shows its end, and is the pages that this attempt read, in order.
  If they're numbered, they run from 1 with none skipped or repeated. What's shown past the end is never
  kept, and has no row that the last page lacked.
- While a page turn is unanswered, an unexpected screen ends the session, for one surprise, or else the job.
- A list's end mark is all blanks, or shares no cell with its records. Unless it's `other_pages_show`, it
  never ends the list while a record that it shares a cell with shows something.
- Unless you call `nav_Job_give_up`, a job only gives up when its surprises or page turns have run out,
  its lookup is refused or finds nothing, a pick finds several rows or none, its goal comes early, or it
  may have submitted and has no lookup.

### Surprises and page turns

- A job keeps to `max_surprises` and `max_page_turns`, and so does its lookup.
- Apart from moves, each `send`, `submit` and `reconnect` uses up a surprise, a step of the route, a page turn
  or the one resend that a dismissal allows. A move costs a surprise too, unless it's an attempt's first or
  starts where the last one should have led.

It's also proved that no index or sum in this library's code goes out of range.

out/nav.h lists the three `every method` claims of `Job` as "not proved". That label is wrong:
`stet prove --list-claims` shows each as proved for every method, and [proved.stet](proved.stet) proves
the rules on submitting once and on keeping an outcome over any run of calls. A header from `stet build`
calls every claim "not proved".

## What's checked at run time

Six things that the library assumes of a checked map and its routes are checked as it runs, and would
abort the process. So would running out of memory. The proofs say nothing about a call that aborts.

## What's only tested

The proofs limit what a job may do, and one that always waited would meet them. These are only tested:

- A job gets its task or its lookup done, and wastes no surprises on the way. It presses the keys that
  needn't be held back, and spends just one surprise on one that is.
- Moves take the shortest way, and so a job always ends.
- A list without page numbers has no page twice. A page gives just its own records, once each and in order,
  and `found` gives the rows that match.
- A reading's columns have the right names, and `nav_Reading_field` gives the field that you name.
- A job's own refusal does give `refused`, and somebody else's is reported as `wrong_value`.
- A pick finds a row that's there, and waits out a repaint.
- Dropped keys do get sent again, for no further surprise, and a page is only turned again where it would
  have been waited out.
- A good map and good inputs are accepted, and other faults are refused, with the right problem and place.
  Those include fills that overlap, a character that can't be typed, a mark with a zero, a wrong name in
  `leaves_alone`, a last step that leaves a field alone with no input before it, a selection field that's off
  the grid or overlaps a fill, and `drops_keys` on a screen that isn't a notice.

Most of that runs against a model application that loses keys and answers, repaints, garbles values,
skips numbered pages and jumps to wrong screens, once or for ever. Its list comes with each kind of end,
with and without page numbers, and it records which rows were picked. It can also leave a selection in
its list, show a busy notice whether or not it dropped the keys, or let a key for another screen land on its
confirmation.
