# Reviews

## 2027-01-07, at dfc3922

I called the library from C, with the example's bank map and changes to it. Besides the cases below, I tried
these, and found nothing wrong:

- 100,000 lists and picks built from a known answer, with each kind of end, with and without page numbers and
  a back key, with equal records, letters outside ASCII, broadcasts, and a quarter of the keys dropped.
- 100,000 maps with odd rows, columns and widths. The third that loaded got screens in a random order.
- Values at and over their width, blank, malformed or with control characters.
- Eight threads making transfers from one chart, with mishaps.
- Lists of up to two million records, whose time grows in proportion, and README.md's "Try it".

The cases use the bank map and three surprises. A transfer is of 25.00 from 1001 to 2002, with reference R1.

### Bug: a payment that's shown as posted is made again, if a stray screen came first

**Input.** Start "transfer". Pass in the form, the menu, and then "TRANSFER POSTED" with the transfer's own four
values, all in one session. Go on with the menu, the form, the confirmation and the posted screen.

**The right answer** to the first posted screen is `needs_person(early_answer)`. NOTES.md says: "If the goal of a
task that submits comes after one of its steps but before the submit, with its checks holding, the task goes
straight to a person". SPEC.md has it recover from surprises without submitting anything twice. The job does
give that answer with no menu between, or with a broadcast in its place.

**What it did.** It answered the posted screen with `send` and PF3, filled the form again, gave `submit` on the
confirmation, and ended as `done`. So R1 was posted twice, with no warning. Two variations:

- The form, a broadcast, the busy notice, the menu and the posted screen give `failed(unexpected_screen)`.
  That tells the gateway that it's safe to run the task again, while the screen shows it as posted.
- The form, a timeout, and a new session that opens on the posted screen also lead on to a `submit`. This one
  is less clear, since NOTES.md also says that a goal only counts as an answer in the same session.

### Gaps for the owner to decide

README.md, NOTES.md or a ticket allows each of these, but each could hurt. I saw them all, and the worst come first.

1. **An early goal is missed if it's the screen that was just keyed.** Make the transfer's goal the form itself,
   checking the reference and a status of "POSTED". The form, and then the form with R1 and POSTED, gives
   `wait`. After the timeout, the job fills the form again and gives `submit`. Should that go to a person?
2. **A stray Enter can still confirm.** Let Enter confirm and dismiss the broadcast. The form, the inquiry and
   a broadcast give Enter, PF3 and Enter, and the last could land on a late confirmation. If the posted screen
   then comes, the bug above makes the payment again. Should such a map be refused?
3. **A numbered page that comes back changed after a busy notice is turned anyway.** History page 1 has A1, A2
   and A3. After the notice it has A2, A3 and A4, and page 2 has A5 and the end. The job is `done` without A4,
   though it was shown. After a broadcast, that page is waited out, and the list is read afresh. A pick
   likewise says `no_such_row` for a DAVIS who has moved up to that page. With no back key, it passes over an
   EVANS there and picks one on page 2. Should changed rows be a page out of order?
4. **A busy notice that dropped only a dismissal has the earlier keys sent again.** Page 1, a broadcast, the busy
   notice and page 1 give PF8, Clear, Clear and PF8. If it was the first Clear that was dropped, two turns are on
   their way, and the selection that the job then gives for page 2 could land on page 3. In a list without
   numbers whose first two pages are alike, the job is `done` without the second. README.md only warns of this
   for a notice that's wrong, and this one isn't. Should only a notice that answers the keys themselves count?
5. **A list's columns may be in different rows.** With the history's "amount" at row 7 and the rest at row 6, the
   map loads, and each record is given the next one's amount. A pick's list is refused for this. Should any list be?
6. **What somebody left in a field can still count.** Give the inquiry a field "since" that no step mentions, and
   leave a date in it. "history" sends it along, and is `done` with whatever that selects. A transfer is
   submitted with "MONTHLY" left in a field that the map lacks. Rule 5 reads as if neither could happen.
7. **The blind spots that README.md gives for lists are real.** Without numbers, a skipped page is `done` with its
   records missing. A repaint with one changed row is `done` with records twice, or `several_rows` for a pick.
   Even with numbers, a list that opens past its only page is `done` and empty.

### What's called proved

In a scratch copy, `stet prove` still passed with each of these slips. The program has none of them.

- A timeout ends the job at once, as `no_such_row` or `not_found`, with surprises left.
- An unchanged page of a list without numbers is taken for the next one.
- Each record of a page is returned twice.
- A reading's column names are reversed, or `nav_Reading_field` returns another field's text.

## 2027-01-07, at dfaee3f

This second review of the same code looked where the first didn't. I called a release build from C. Besides the
cases below, I tried these, and found nothing wrong:

- 200,000 random applications with a known answer. Their routes had up to five steps and several picks, including
  picks that submit and picks in a lookup. They met lost keys and answers, repaints, notices, stray screens, and
  crashes followed by `nav_Job_recover`. Each outcome was right, and each move was on a shortest way.
- Wiping and freeing the map and the inputs once they were passed in, the chart before its job ran, and the job
  before its outcome was read. Valgrind found no bad access and no leak in 2,000 of those runs.
- Maps of 20,000 screens and tasks, or with 200 fields or 500 moves on each of 2,000 screens. Each loads in 0.2 s.
- A list without numbers whose 50,000 pages all have the same rows in different orders. It's no slower.

The cases use the same map, limits and transfer as above.

### Bug: `nav_Reading_field` takes longer the more records a reading has, so an export takes minutes

**Input.** Widen the history's page number to 6, allow enough page turns, and read a "history" of 50,000 records.
Write a line for each record, with the account from `nav_Reading_field(reading, "account")`.

**The right answer** is well under a second. The reading has one field, and nav.h says only that the call
"Returns a field's text, which is borrowed from the reading". README.md offers lists of a million records, and
gives no warning. With the call moved out of the loop, the same lines take 7 ms.

**What it did.** It took 150 s. The example's own map can't go past 2,997 records, where it takes just 0.1 s.

| Records | Reading the list | One call | A call for each record |
|-|-|-|-|
| 3 | | 0.0001 ms | |
| 10,000 | 0.02 s | 0.2 ms | 1.8 s |
| 50,000 | 0.07 s | 3 ms | 150 s |
| 100,000 | 0.2 s | 9 ms | stopped after 500 s |
| 1,000,000 | 1.9 s | 90 ms | not run, but about a day at that rate |

### Gaps for the owner to decide

README.md or NOTES.md allows each of these, but each could hurt. I saw them all, and the worst come first.

1. **A stray screen can lose a page that the job has already read.** Take the page numbers off the history. The
   inquiry, page 1 with A1 to A3, the inquiry again, and then the late page 2 with A4 and the end give `done` with
   A4 alone. A pick likewise says `no_such_row` for a BAKER that it saw on page 1, or picks a second BAKER on page 2.
   To the job, that's README.md's list that opens past its first page, but the application skipped nothing.
   Should a stray screen during a page turn ask for a new session?
2. **Somebody else's refusal counts as the answer to the submit.** After `submit`, pass in the transfer error with
   account 7777, 9000.00 and reference OTHER. The job is `refused`, and stays so when its own posted screen follows.
   A posted screen with those values would lead to the lookup, but a map can't give a refusal checks. Rules 4 and 5
   read as if this couldn't happen. Should a refusal have checks?
3. **A dropped submit can be reported as made.** Make the transfer's goal the menu, with no checks. The form, the
   confirmation, the busy notice and the menu give `done`, though the notice said that the keys were thrown away.
   On the example's own application, a second transfer R1 whose submit is dropped is `found`, with one payment in
   the ledger. README.md does say not to reuse a reference. Should a dropped submit always go to a person?
4. **A name that fills its column matches any longer one.** Have "show payee" submit an "X", and ask for the twelve
   characters "ACME TRADING". The job gives `submit` beside "ACME TRADING 2", the only such row. The goal's check
   then sends it to a person, with the wrong payee already suspended. Should README.md warn of cut names?
5. **A record can pass for a screen's mark.** Give the history ten rows, and a payment in row 12 whose reference is
   "SYSTEM BUSY". That page is ambiguous in every session, so the job is `failed` for as long as the record stays
   there. Only a list's end mark is kept off its rows. Should README.md say to give such a notice an `unless`?
6. **A list's fields come from its last screen.** A "balance" that only page 1 shows is blank in a `done` history
   of two pages. README.md just says "You get its fields".
7. **A selection field may lie inside a column.** With the payees' selection at column 16, the map loads, and the
   "S" is typed into the end of BAKER's name. Should that be `bad_pick`?
