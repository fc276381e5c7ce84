# Legacy Screen Navigator

A library for a C gateway, which steers an old text terminal application through a task. You give it
a map of the screens, and then each screen that arrives. It finds its way, fills in fields, pages
through lists and recovers from surprises, without submitting anything twice. It does no input or
output: you keep the session and the clock.

## Try it

    stet release navigator.stet --lib c --name nav -o out
    cc -Iout example/*.c out/nav_rt.c out/libnav.a -pthread -o out/demo
    out/demo

The demo makes transfers on a pretend bank application that misbehaves, and prints
[example/demo.txt](example/demo.txt). To write your own gateway, start from
[example/bank_map.c](example/bank_map.c), which is a map, and [example/gateway.c](example/gateway.c),
which is the loop. out/nav.h documents each type and call.

## The map

`nav_Chart_new` checks a map, and says where any fault is. Rows and columns count from 1, and keys
are numbers of your own choice.

- A **screen** has marks that identify it, fields, and moves that lead to other screens. It may hold
  a list, or be a notice that's dismissed by a key. List **every** key that can change data in its
  `submit_keys`, since that's all that the library knows of them.
- A **task** has a route of steps. Each checks some fields, fills others and presses a key. The
  library finds the shortest way to the first step. Fill every field that matters, even with a blank,
  since a form may hold what somebody left there. Check the values on a confirmation screen.
- A task that submits has to type or check one of its inputs before its last step. Otherwise that step
  has to fill or check every field of its screen, and there has to be at least one.
- A task that submits may have a **lookup**, which is a route to where its record would be. Match on
  a reference that no other task uses.

## Running a task

Call `nav_Job_start` with the task's inputs, and then `nav_Job_see` with the screen that's showing. A
screen is all of its characters in UTF-8, with nothing between the rows. Only pass one once the
keyboard is unlocked, and act on the answer before you take another.

| The action | What you do |
|-|-|
| `send` | Type the entries, press the key, set a new deadline, and pass in the next screen. |
| `submit` | The same, but first save the task and its inputs durably. After a crash, pass those to `nav_Job_recover`, which never submits. |
| `wait` | Send nothing, leave the deadline as it is, and pass in the next screen. |
| `reconnect` | Open a new session, set a new deadline, and pass in its first screen. |
| `finished` | Take the outcome. |

If the deadline passes or the session drops, call `nav_Job_timed_out`, which also gives an action.
`nav_Job_give_up` ends a job early.

| The outcome | What it means |
|-|-|
| `done` | The goal's screen came. You get its fields, and a task that only reads gets all of its list. |
| `found` | The answer to the submit was unclear, but the lookup found the record. |
| `refused` | The application said no. You get that screen's fields. |
| `failed` | Nothing was submitted, so it's safe to run the task again. |
| `needs_person` | It may or may not have gone through. Don't run it again. |

After `failed` or `needs_person`, open a new session before the next job, since an answer may still
be on its way. Free what you're given with its `nav_drop_` function. Threads may share a chart, but
not a job. Names and the map's texts have to be valid UTF-8, or the call aborts. Screens and input
values may be any bytes.

## What's proved

For any map that's accepted, and any screens and timeouts in any order:

- Keys are only given for a screen that matches exactly one description. Decoding the received bytes
  into cells is only tested.
- A key in that screen's `submit_keys` is always given as `submit`, and a job does that at most once.
  One from `nav_Job_recover` never does.
- A job that has submitted never reports `failed`, a task that submits isn't `done` before it has
  submitted, and an outcome never changes.
- A job only starts if each value fits every field that its steps fill, and a step types each value
  whole, with blanks to the end of the field. Looking up the fields that a map names is only tested.
- No index or sum in this library's code goes out of range. Five things that it assumes of a checked
  map and its routes are checked at run time, and would abort the process. So would running out of
  memory.

## What's only tested

The rest is tested, mostly against a model application that loses keys and answers, repaints, and
jumps to wrong screens. That covers that a job gets its task done and always ends, takes the shortest
way, never acts on somebody else's leftovers, returns a list whole, and looks up an unclear outcome
correctly. Nothing checks that your map is true to the application.

On a map of 2,000 screens, starting a job takes about 1 ms, and each screen under 0.1 ms. A list of a
million records takes about 4 s and 450 MB.
