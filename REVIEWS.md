# Reviews

## 2027-01-07, at dfc3922

I called the library from C, with the example's bank map and changes to it. Besides the cases below, I tried
these, and found nothing wrong:

- 100,000 lists and picks built from a known answer, with each kind of end, with and without page numbers and
  a back key, with equal records, letters outside ASCII, broadcasts, and a quarter of the keys dropped.
- 100,000 maps with odd rows, columns and widths. The third that loaded got screens in a random order.
- Values at and over their width, blank, malformed or with control characters.
- Eight threads making transfers from one chart, with mishaps.
- Lists of up to two million records, whose time grows in proportion, and README.md's "Try it".

The cases use the bank map and three surprises. A transfer is of 25.00 from 1001 to 2002, with reference R1.

### Bug: a payment that's shown as posted is made again, if a stray screen came first

**Input.** Start "transfer". Pass in the form, the menu, and then "TRANSFER POSTED" with the transfer's own four
values, all in one session. Go on with the menu, the form, the confirmation and the posted screen.

**The right answer** to the first posted screen is `needs_person(early_answer)`. NOTES.md says: "If the goal of a
task that submits comes after one of its steps but before the submit, with its checks holding, the task goes
straight to a person". SPEC.md has it recover from surprises without submitting anything twice. The job does
give that answer with no menu between, or with a broadcast in its place.

**What it did.** It answered the posted screen with `send` and PF3, filled the form again, gave `submit` on the
confirmation, and ended as `done`. So R1 was posted twice, with no warning. Two variations:

- The form, a broadcast, the busy notice, the menu and the posted screen give `failed(unexpected_screen)`.
  That tells the gateway that it's safe to run the task again, while the screen shows it as posted.
- The form, a timeout, and a new session that opens on the posted screen also lead on to a `submit`. This one
  is less clear, since NOTES.md also says that a goal only counts as an answer in the same session.

### Gaps for the owner to decide

README.md, NOTES.md or a ticket allows each of these, but each could hurt. I saw them all, and the worst come first.

1. **An early goal is missed if it's the screen that was just keyed.** Make the transfer's goal the form itself,
   checking the reference and a status of "POSTED". The form, and then the form with R1 and POSTED, gives
   `wait`. After the timeout, the job fills the form again and gives `submit`. Should that go to a person?
2. **A stray Enter can still confirm.** Let Enter confirm and dismiss the broadcast. The form, the inquiry and
   a broadcast give Enter, PF3 and Enter, and the last could land on a late confirmation. If the posted screen
   then comes, the bug above makes the payment again. Should such a map be refused?
3. **A numbered page that comes back changed after a busy notice is turned anyway.** History page 1 has A1, A2
   and A3. After the notice it has A2, A3 and A4, and page 2 has A5 and the end. The job is `done` without A4,
   though it was shown. After a broadcast, that page is waited out, and the list is read afresh. A pick
   likewise says `no_such_row` for a DAVIS who has moved up to that page. With no back key, it passes over an
   EVANS there and picks one on page 2. Should changed rows be a page out of order?
4. **A busy notice that dropped only a dismissal has the earlier keys sent again.** Page 1, a broadcast, the busy
   notice and page 1 give PF8, Clear, Clear and PF8. If it was the first Clear that was dropped, two turns are on
   their way, and the selection that the job then gives for page 2 could land on page 3. In a list without
   numbers whose first two pages are alike, the job is `done` without the second. README.md only warns of this
   for a notice that's wrong, and this one isn't. Should only a notice that answers the keys themselves count?
5. **A list's columns may be in different rows.** With the history's "amount" at row 7 and the rest at row 6, the
   map loads, and each record is given the next one's amount. A pick's list is refused for this. Should any list be?
6. **What somebody left in a field can still count.** Give the inquiry a field "since" that no step mentions, and
   leave a date in it. "history" sends it along, and is `done` with whatever that selects. A transfer is
   submitted with "MONTHLY" left in a field that the map lacks. Rule 5 reads as if neither could happen.
7. **The blind spots that README.md gives for lists are real.** Without numbers, a skipped page is `done` with its
   records missing. A repaint with one changed row is `done` with records twice, or `several_rows` for a pick.
   Even with numbers, a list that opens past its only page is `done` and empty.

### What's called proved

In a scratch copy, `stet prove` still passed with each of these slips. The program has none of them.

- A timeout ends the job at once, as `no_such_row` or `not_found`, with surprises left.
- An unchanged page of a list without numbers is taken for the next one.
- Each record of a page is returned twice.
- A reading's column names are reversed, or `nav_Reading_field` returns another field's text.
