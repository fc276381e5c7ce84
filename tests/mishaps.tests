// Runs jobs against a working model of the bank application, which starts on any screen and goes
// wrong in generated ways. The model's own books say what really happened.

import /navigator { Job, Limits }
import /src/actions { Action, Outcome }
import /src/chart { Chart }
import /src/description { Binding, Description, Lookup, Pick, Task }
import /src/display { Field, Mark }
import /src/inputs { Input }
import /src/typing { Keystrokes }
import ./bank { given, paint }

type Place =
  | sign_on
  | menu
  | ask_balance
  | balance
  | ask_history
  | history
  | details
  | pay
  | confirm
  | posted
  | refused
  | locked

data Payment { account: Text, amount: Text, reference: Text }

// When the history shows its flag. Asked for a page past the end, it may leave the rows as they
// were, count a page all the same, or clear the rows.
type Flagging = on_last_page | on_other_pages | past_end | past_end_counting | past_end_cleared

type PageSize = u16 where 1 <= it <= 3

data ListStyle {
  flagging: Flagging = :on_last_page,
  is_numbered: Bool = false,
  page_size: PageSize = 2,
}

fn any_style() -> ListStyle {
  ListStyle {
    flagging: each(Flagging.all),
    is_numbered: each(false, true),
    page_size: each(1, 2, 3),
  }
}

// The bank's map, with the history's flag and number beside its title, to leave room for three
// rows.
fn description_for(style: ListStyle) -> Description {
  flag = Mark { row: 1, column: 10, text: "*" }
  var description = bank.description()
  if style.is_numbered { bank.number_pages(edit description) }
  edit listing =
    bank.screen_named(edit description, "HISTORY").listing else panic("the history has a list")
  listing.rows_per_page = style.page_size
  listing.end = match style.flagging {
    :on_last_page => :last_page_shows(flag)
    :on_other_pages => :other_pages_show(flag)
    :past_end | :past_end_cleared => :past_end_shows(flag)
    :past_end_counting => :extra_page_shows(flag)
  }

  description
}

// Adds tasks that pick a payment from the history. All but "open first" have a back key.
fn add_picks(edit description: Description, style: ListStyle) {
  bank.screen_named(edit description, "HISTORY").submit_keys = [bank.post]

  first = bank.opening(bank.pick())
  careful = Pick { ..bank.pick(), back_key: bank.backward }
  var cancel = bank.opening(Pick { ..careful, text: "X" })
  cancel.steps[1].key = bank.post
  is_void = Binding { field: "status", source: :fixed("VOID") }
  lookup = Lookup { route: first, matches: [bank.input("reference"), is_void] }
  description.tasks += [
    Task { name: "open first", only_reads: true, route: first },
    Task { name: "open", only_reads: true, route: bank.opening(careful) },
  ]
  if style.is_numbered {
    description.tasks.push(Task { name: "cancel", route: cancel, lookup })
  }
}

type Host {
  place: Place,
  style: ListStyle,
  has_funds: Bool,
  ledger: List<Payment>,
  // It starts out holding somebody else's work.
  form: Payment = Payment { account: "99", amount: "500.00", reference: "Z9" },
  page: Size = 0,
  has_notice: Bool = false,
  // Whether the busy notice is up. The ordinary one may cover it.
  is_busy: Bool = false,
  uses_enter_throughout: Bool = false,
  // Whether somebody has left a D beside the history's top row.
  has_stray_selection: Bool = false,
  // Each payment that was picked in any way, and those that were picked to be canceled.
  picked: List<Payment> = [],
  canceled: List<Payment> = [],
}

fn Host.new(
  place: Place,
  has_funds: Bool,
  earlier_payments: Size,
  style: ListStyle = ListStyle {},
) -> Host {
  ledger = List.filled_by(earlier_payments * 2, n => {
    Payment { account: if n % 2 == 0 { "17" } else { "99" }, amount: "9.50", reference: "A{n}" }
  })

  // A lookup that strayed into the other account's history would find this.
  lookalike = Payment { ..ours, account: "99" }
  Host { place, style, has_funds, ledger: [lookalike] + ledger }
}

fn Host.chart(self) -> Chart {
  var description = description_for(@style)
  if @uses_enter_throughout { bank.use_enter_throughout(edit description) }
  add_picks(edit description, @style)
  Chart.new(description)
}

fn Host.confirm_key(self) -> Int {
  if @uses_enter_throughout { bank.enter } else { bank.post }
}

fn Host.dismiss_key(self) -> Int {
  if @uses_enter_throughout { bank.enter } else { bank.clear }
}

fn Host.statement(self, account: Str) -> List<Payment> {
  @ledger.filter(payment => payment.account == account)
}

fn Host.title(self) -> Text {
  if @is_busy { "BUSY" } else { @place.name.upper_ascii().replace("_", " ") }
}

fn Host.rows(self) -> List<Text> {
  if @has_notice { return ["", "", "", "", "         NOTICE"] }
  if @is_busy { return [@title()] }
  match @place {
    :balance => ["BALANCE", @form.account, "{@form.account}.00"]
    :pay | :confirm => [@title(), @form.account, @form.amount, @form.reference]
    :posted => ["POSTED", @form.reference, "{@ledger.size}"]
    :history => @history_rows()
    :details => {
      payment = @picked.last() else return ["DETAILS", "99", "500.00", "Z9", "VOID"]
      status = if @canceled.has(payment) { "VOID" } else { "PAID" }
      ["DETAILS", payment.account, payment.amount, payment.reference, status]
    }
    else => [@title()]
  }
}

fn Host.last_page(self) -> Size {
  max(@statement(@form.account).size - 1, 0) / @style.page_size
}

fn Host.payments_shown(self) -> List<Payment> {
  if @style.flagging is :past_end_cleared and @page > @last_page() { return [] }
  all = @statement(@form.account)
  all[min(@page, @last_page()) * @style.page_size..].first_items(@style.page_size)
}

fn Host.history_rows(self) -> List<Text> {
  last_page = @last_page()
  is_flagged = match @style.flagging {
    :on_last_page => @page >= last_page
    :on_other_pages => @page < last_page
    :past_end | :past_end_counting | :past_end_cleared => @page > last_page
  }

  page = min(@page, last_page)
  number = 1 + if @style.flagging is :past_end_counting { @page } else { page }
  var title: Text = if is_flagged { "HISTORY  * " } else { "HISTORY    " }
  if @style.is_numbered { title.add("{number}") }

  var rows = @payments_shown().map(payment => payment.reference.pad_end(6) + payment.amount)
  if @has_stray_selection and not rows.is_empty() { rows[0] = rows[0].pad_end(16) + "D" }
  [title, @form.account] + rows
}

fn Host.screen(self) -> Text {
  rows = @rows()
  paint(rows.map(row => row[..]))
}

fn Host.take_keys(edit self, keys: Keystrokes) {
  // Keys are only ever meant for the screen that's really showing.
  expect keys.screen == if @has_notice { "NOTICE" } else { @title() }

  // Typing only replaces the cells that it covers.
  var cells = @screen().char_list()
  for entry in keys.entries {
    for at, c in entry.text.char_list() { cells[(entry.row - 1) * 20 + entry.column - 1 + at] = c }
  }

  typed = cells.chunks(20).map(row => Text(row.map(c => "{c}").join("").trim()))
  if @has_notice {
    expect keys.key == @dismiss_key()
    @has_notice = false
  } else if @is_busy {
    expect keys.key == bank.clear
    @is_busy = false
  } else {
    @act(keys.key, typed)
  }
}

fn Host.act(edit self, key: Int, typed: [Text]) {
  if key == bank.back {
    @place = :menu
    return
  }

  if @place is :history { return @act_on_history(key, typed) }

  expect key == if @place is :confirm { @confirm_key() } else { bank.enter }
  match @place {
    :sign_on => {
      expect typed[1] == "GW" and typed[2] == "PW1"
      @place = :menu
    }
    :menu => @place = [Place.ask_balance, :ask_history, :pay][Int(typed[1][0] - '1')]
    :ask_balance => (@place, @form.account) = (:balance, typed[1])
    :ask_history => (@place, @form.account, @page) = (:history, typed[1], 0)
    :pay => {
      @form = Payment { account: typed[1], amount: typed[2], reference: typed[3] }
      @place = :confirm
    }
    :confirm => {
      if @has_funds { @ledger.push(@form) }
      @place = if @has_funds { :posted } else { :refused }
    }
    else => panic("{@place.name} only takes the key that goes back")
  }
}

fn Host.act_on_history(edit self, key: Int, typed: [Text]) {
  selections = typed[2..].map(row => Text(row.pad_end(20)[16..18].trim()))
  if key == bank.forward or key == bank.backward {
    expect selections.all(text => text == "" or (text == "D" and @has_stray_selection))
    @page = if key == bank.forward { @page + 1 } else { @previous_page() }
    return
  }

  expect key == bank.enter or key == bank.post
  expect selections.join("") == if key == bank.post { "X" } else { "S" }
  row = selections.find_where(text => text != "") else panic("one row has a selection")
  payment = @payments_shown()[row]
  @picked.push(payment)
  if key == bank.post { @canceled.push(payment) }
  @place = :details
}

fn Host.previous_page(self) -> Size {
  page = match @style.flagging {
    :past_end_counting => @page
    :past_end_cleared => min(@page, @last_page() + 1)
    else => min(@page, @last_page())
  }

  max(page - 1, 0)
}

// What goes wrong with one set of keys. Whether the host acts on them is a separate choice.
type Fault =
  | silence
  | notice
  | busy
  | garbage
  | overlay
  | repaint
  | repaint_after_notice
  | jump(Place)
  | rewind
  | skip_page
  | stray_selection
  | skip_confirmation
  | notice_before_confirmation
  | busy_before_confirmation
  | screen_before_confirmation(Place)
  | garble
  | garble_amount
  | garble_reference
  | crash

type Turn = normal | after_acting(Fault) | instead_of_acting(Fault)

// A gateway, with one task in hand.
type Run { chart: Chart, task: Text, host: Host, job: Job, submits: Size = 0, exchanges: Size = 0 }

const limits = Limits { max_surprises: 4, max_page_turns: 10 }
const ours = Payment { account: "17", amount: "9.50", reference: "R1" }

const picking_tasks: List<Text> = ["open first", "open", "cancel"]

// A map is refused if a pick that submits has no page numbers.
fn picking_tasks_for(style: ListStyle) -> List<Text> {
  picking_tasks.filter(task => style.is_numbered or task != "cancel")
}

fn job_for(chart: Chart, task: Str, may_have_submitted: Bool) -> Job {
  var inputs: List<Input> = [given("account", ours.account)]
  if task.starts_with("pay") {
    inputs += [given("amount", ours.amount), given("reference", ours.reference)]
  }

  if picking_tasks.has(task) { inputs.push(given("reference", ours.reference)) }

  if may_have_submitted {
    Job.recover(chart, task, inputs, limits)
  } else {
    Job.start(chart, task, inputs, limits)
  }
}

fn Run.new_session(edit self) -> Action {
  (@host.place, @host.has_notice, @host.has_stray_selection) = (:sign_on, false, false)
  @host.is_busy = false
  @job.see(@host.screen())
}

fn Run.exchange(edit self, keys: Keystrokes, turn: Turn) -> Action {
  before = @host.screen()
  if turn is not :instead_of_acting(_) { @host.take_keys(keys) }
  (:after_acting(fault) | :instead_of_acting(fault)) = turn else return @job.see(@host.screen())

  is_confirming = keys.screen == "PAY" and @host.place is :confirm
  match fault {
    :silence => return @job.timed_out()
    :notice => @host.has_notice = true
    :busy => @host.is_busy = true
    :garbage => expect @job.see(paint(["ABEND ASRA"])) is :wait(_)
    :overlay => expect @job.see(paint(["MENU", "", "", "", "         NOTICE"])) is :wait(_)
    :repaint => expect @job.see(before) is :wait(_)
    // The terminal shows this notice, and takes its key, while the host is still busy.
    :repaint_after_notice => {
      action = @job.see(paint(["", "", "", "", "         NOTICE"]))
      if action is :reconnect(_) | :finished(_) { return action }
      expect @job.see(before) is :wait(_)
    }
    :rewind => @host.page = 0
    // Without numbers, no program could tell that a page was skipped. Nor could it tell an empty
    // list from one that opens past its only page, with the rows cleared.
    :skip_page => {
      would_look_empty = keys.screen != "HISTORY"
        and @host.style.flagging is :past_end_cleared
        and @host.last_page() == 0
      if @host.style.is_numbered and not would_look_empty { @host.page += 1 }
    }
    :stray_selection => @host.has_stray_selection = true
    :skip_confirmation => if is_confirming { @host.act(@host.confirm_key(), []) }
    :notice_before_confirmation => {
      if is_confirming {
        return @overtake(Host { ..@host, has_notice: true }.screen())
      }
    }
    // The notice is wrong: the form got through, and only its repaint comes back.
    :busy_before_confirmation => {
      if is_confirming {
        action = @job.see(paint(["BUSY"]))
        return if action is :send(_) { @overtake(before) } else { action }
      }
    }
    :screen_before_confirmation(place) => {
      // Those three would be answers to the form, and no program could tell that they were false.
      if is_confirming and place is not :confirm | :posted | :refused {
        return @overtake(Host { ..@host, place }.screen())
      }
    }
    :garble => if @host.place is :confirm | :balance | :history { @host.form.account = "99" }
    :garble_amount => if @host.place is :confirm { @host.form.amount = "500.00" }
    :garble_reference => if @host.place is :confirm { @host.form.reference = "Z9" }
    :jump(place) => {
      // No program could tell a false answer to its submit from a true one.
      if place is not :posted | :refused { @host.place = place }
      if place is :history { @host.page = 0 }
    }
    :crash => {
      @job = job_for(@chart, @task, @submits > 0)
      return @new_session()
    }
  }

  @job.see(@host.screen())
}

// A screen comes ahead of the confirmation. Any key for it lands on the confirmation, and then the
// session drops.
fn Run.overtake(edit self, screen: Str) -> Action {
  action = @job.see(screen)
  :send(keys) = action else return action
  if keys.key == @host.confirm_key() { @host.act(keys.key, []) }
  @job.timed_out()
}

fn Run.finish(edit self, turns: [Turn]) -> Outcome {
  var action = @job.see(@host.screen())

  // Each attempt takes a few steps and a few pages, and each crash allows a new set of attempts.
  for _ in 0..200 * (1 + turns.count(turn => turn is not :normal)) {
    if action is :submit(_) { @submits += 1 }
    action = match action {
      :finished(outcome) => return outcome
      :wait(_) => @job.timed_out()
      :reconnect(_) => @new_session()
      :send(keys) | :submit(keys) => {
        @exchanges += 1
        @exchange(keys, turns.get(@exchanges - 1) else :normal)
      }
    }
  }

  panic("the job didn't end")
}

// Runs a task, and checks what it reports against the host's books.
fn run_checked(task: Str, host: Host, turns: [Turn]) -> Outcome {
  chart = host.chart()
  var run = Run { chart, task, host, job: job_for(chart, task, false) }
  outcome = run.finish(turns)
  posted = run.host.ledger[host.ledger.size..]
  expect run.submits <= 1 and (posted.is_empty() or posted == [ours])

  match outcome {
    :done(reading) => match task {
      "balance" => expect reading.field("balance") == "17.00" and posted.is_empty()
      "history" => {
        expected = host.statement("17").map(payment => "{payment.reference} {payment.amount}")
        expect reading.rows.map(row => row.join(" ")) == expected and posted.is_empty()
      }
      else => expect posted == [ours] and reading.field("receipt") == "{run.host.ledger.size}"
    }
    :found(reading) => expect posted == [ours] and reading.rows == [[ours.reference, ours.amount]]
    :refused(_) => expect posted.is_empty() and not host.has_funds
    :failed(_) => expect run.submits == 0 and posted.is_empty()
    :needs_person(:early_answer) => expect run.submits == 0 and posted == [ours]
    :needs_person(_) => expect run.submits == 1
  }

  outcome
}

const tasks: List<Text> = ["balance", "history", "pay", "pay blind"]

type PaymentCount = Int where 0 <= it <= 7

test "whatever goes wrong, a job ends and tells the truth" (
  place: Place,
  has_funds: Bool,
  earlier_payments: PaymentCount,
  style: ListStyle,
  uses_enter_throughout: Bool,
  turns: List<Turn>,
) {
  host = Host { ..Host.new(place, has_funds, earlier_payments, style), uses_enter_throughout }
  for task in tasks { _ = run_checked(task, host, turns) }
}

test "with no mishaps, each task is done from any screen" {
  for task in tasks {
    for place in Place.all {
      expect run_checked(task, Host.new(place, true, 5), []) is :done(_)
    }
  }
}

test "each style of list is read whole, and a lookup finds its record in any row" {
  style = any_style()
  for earlier_payments in 0..=7 {
    host = Host.new(:pay, true, earlier_payments, style)
    expect run_checked("history", host, []) is :done(_)
    expect run_checked("pay", host, after(1, :after_acting(:silence))) is :found(_)
    expect run_checked("pay", host, after(1, :instead_of_acting(:silence)))
      == :needs_person(:not_found)
  }
}

fn every_mishap() -> List<Turn> {
  faults: List<Fault> = [
    :silence,
    :notice,
    :busy,
    :garbage,
    :overlay,
    :repaint,
    :repaint_after_notice,
    :rewind,
    :skip_page,
    :stray_selection,
    :skip_confirmation,
    :garble,
    :garble_amount,
    :garble_reference,
    :crash,
  ]
  (faults + Place.all.map(place => Fault.jump(place))).flat_map(fault => {
    [Turn.after_acting(fault), :instead_of_acting(fault)]
  })
}

fn after(calm_turns: Size, mishap: Turn) -> List<Turn> {
  List.filled(calm_turns, Turn.normal) + [mishap]
}

test "after one mishap a task is still done, unless its submit never arrived or was skipped" {
  for mishap in every_mishap() {
    for calm_turns in 0..6 {
      host = Host.new(:sign_on, true, 5)
      turns = after(calm_turns, mishap)
      expect run_checked("balance", host, turns) is :done(_)
      expect run_checked("history", host, turns) is :done(_)

      // The submit is the fourth set of keys.
      outcome = run_checked("pay", host, turns)
      if calm_turns == 3 and mishap is :instead_of_acting(_) {
        expect outcome == :needs_person(:not_found)
      } else if calm_turns == 2 and mishap is :after_acting(:skip_confirmation) {
        expect outcome == :needs_person(:early_answer)
      } else {
        expect outcome is :done(_) | :found(_)
      }
    }
  }
}

test "whichever screen comes ahead of the confirmation, a payment is made once" {
  host = Host { ..Host.new(:pay, true, 3), uses_enter_throughout: each(false, true) }
  screens = Place.all.map(place => Fault.screen_before_confirmation(place))
  for fault in screens + [Fault.notice_before_confirmation, :busy_before_confirmation] {
    for task in ["pay", "pay blind"] {
      expect run_checked(task, host, [:after_acting(fault)]) is :done(_)
    }
  }
}

test "every mishap at the submit, with every other in the lookup" {
  set_time_limit(120s)
  for first in every_mishap() {
    for second in every_mishap() {
      for gap in 0..5 {
        _ = run_checked("pay", Host.new(:pay, true, 3), after(1, first) + after(gap, second))
      }
    }
  }
}

test "after one mishap, each style of list is still read whole" {
  set_time_limit(120s)
  host = Host.new(:ask_history, true, 4, any_style())
  for mishap in every_mishap() {
    for calm_turns in 0..5 {
      expect run_checked("history", host, after(calm_turns, mishap)) is :done(_)
    }
  }
}

// A host whose history has the same record again and again.
fn host_with_fees(count: Size, style: ListStyle) -> Host {
  fee = Payment { account: "17", amount: "1.00", reference: "FEE" }
  Host { place: :ask_history, style, has_funds: true, ledger: List.filled(count, fee) }
}

test "a last page that's like the one before isn't lost when the host skips past it" {
  host = host_with_fees(4, ListStyle { flagging: :past_end, is_numbered: true })
  expect run_checked("history", host, after(1, :after_acting(:skip_page))) is :done(_)
}

test "a numbered list of equal records is read whole, wherever it jumps" {
  style = ListStyle { flagging: each(Flagging.all), is_numbered: true, page_size: each(1, 2) }
  jump = each(Fault.skip_page, :rewind, :repaint)
  for count in 0..=4 {
    for calm_turns in 0..5 {
      turns = after(calm_turns, :after_acting(jump))
      expect run_checked("history", host_with_fees(count, style), turns) is :done(_)
    }
  }
}

// A host whose history has this many payments, of which those at these places have our reference.
fn host_for_picking(style: ListStyle, count: Size, wanted: [Int]) -> Host {
  ledger = List.filled_by(count, n => {
    reference: Text = if wanted.has(n) { ours.reference } else { "A{n}" }
    Payment { account: "17", amount: "{n}.00", reference }
  })

  lookalike = Payment { ..ours, account: "99" }
  Host { place: :ask_history, style, has_funds: true, ledger: [lookalike] + ledger }
}

// The payments that a task has to choose among. With no back key, those are on one page.
fn candidates(task: Str, host: Host) -> List<Payment> {
  all = host.statement("17")
  for page in all.chunks(
    if task == "open first" { Int(host.style.page_size) } else { all.size + 1 }
  ) {
    matching = page.filter(payment => payment.reference == ours.reference)
    if not matching.is_empty() { return matching }
  }

  []
}

// Runs a task that picks, and checks what it picked and reports against the host's books.
fn pick_checked(task: Str, chart: Chart, host: Host, turns: [Turn]) -> Outcome {
  var run = Run { chart, task, host, job: job_for(chart, task, false) }
  outcome = run.finish(turns)
  wanted = candidates(task, host)
  expect run.host.picked.all(payment => wanted == [payment])
  expect run.host.canceled.size <= run.submits <= if task == "cancel" { 1 } else { 0 }

  match outcome {
    :done(reading) | :found(reading) => {
      expect wanted.size == 1 and reading.field("amount") == wanted[0].amount
      expect reading.rows.is_empty() and (task != "cancel" or run.host.canceled == wanted)
    }
    :failed(:several_rows) => expect wanted.size > 1
    :failed(:no_such_row) => expect wanted.is_empty()
    :failed(_) => expect run.submits == 0
    :needs_person(trouble) =>
      expect run.submits == 1 and trouble is not :several_rows | :no_such_row
    :refused(_) => expect false
  }

  outcome
}

// Five pages, and one past the end, take all ten page turns there and back.
type PickCount = Int where 0 <= it <= 5

test "whatever goes wrong, only the one matching row is picked" (
  style: ListStyle,
  count: PickCount,
  wanted: (PickCount, PickCount),
  turns: List<Turn>,
) {
  host = host_for_picking(style, count, [wanted.0, wanted.1])
  chart = host.chart()
  for task in picking_tasks_for(style) { _ = pick_checked(task, chart, host, turns) }
}

test "in each style of list, a row is picked wherever it is, unless there's another or none" {
  style = any_style()
  chart = host_for_picking(style, 0, []).chart()
  for count in 0..=5 {
    for first in 0..=count {
      for second in first..=count {
        host = host_for_picking(style, count, [first, second])
        for task in picking_tasks_for(style) {
          outcome = pick_checked(task, chart, host, [])
          match candidates(task, host).size {
            0 => expect outcome == :failed(:no_such_row)
            1 => expect outcome is :done(_)
            else => expect outcome == :failed(:several_rows)
          }
        }
      }
    }
  }
}

test "after one mishap a row is still picked, unless its submit never arrived" {
  set_time_limit(120s)
  style = ListStyle { flagging: each(Flagging.all), is_numbered: each(false, true) }
  host = host_for_picking(style, 5, [each(1, 4)])
  chart = host.chart()

  // With no mishaps, "cancel" takes as many sets of keys as this, and its submit is the last.
  var calm = Run { chart, task: "open", host, job: job_for(chart, "open", false) }
  expect calm.finish([]) is :done(_)

  for mishap in every_mishap() {
    for calm_turns in 0..calm.exchanges {
      for task in picking_tasks_for(style) {
        outcome = pick_checked(task, chart, host, after(calm_turns, mishap))
        is_at_submit = task == "cancel" and calm_turns == calm.exchanges - 1
        if is_at_submit and mishap is :instead_of_acting(_) {
          expect outcome == :needs_person(:not_found)
        } else {
          expect outcome is :done(_) | :found(_)
        }
      }
    }
  }
}

test "each time that keys are dropped, it only costs a dismissal and those keys" {
  host = Host { ..host_for_picking(any_style(), 4, [0]), place: :sign_on }
  chart = host.chart()
  dropped: List<Turn> = [:instead_of_acting(:busy), :normal]
  for task in tasks + picking_tasks_for(host.style) {
    var calm = Run { chart, task, host, job: job_for(chart, task, false) }
    outcome = calm.finish([])
    expect outcome is :done(_)

    // The other tasks end with a submit or a selection, which isn't sent again.
    repeatable = calm.exchanges - if task == "balance" or task == "history" { 0 } else { 1 }
    for calm_turns in 0..repeatable {
      var run = Run { chart, task, host, job: job_for(chart, task, false) }
      expect run.finish(List.filled(calm_turns, Turn.normal) + dropped + dropped) == outcome
      expect run.exchanges == calm.exchanges + 4 and run.host == calm.host
    }
  }
}

// The longest attempt takes three moves, a step and every page turn. Each surprise may cost a key
// and allows another attempt, and a lookup gets as many again.
const most_keys = 2 * (Int(limits.max_surprises) + 1) * (3 + 1 + Int(limits.max_page_turns) + 1)

// After the start, the same turns come round again and again, in a history that's too long to
// read.
fn check_ends(task: Str, start: [Turn], cycle: [Turn]) {
  host = Host.new(:pay, true, 40, ListStyle { is_numbered: task == "cancel" })
  chart = host.chart()
  var run = Run { chart, task, host, job: job_for(chart, task, false) }
  _ = run.finish(start + List.filled_by(most_keys + 1, at => cycle[at % cycle.size]))
  expect run.exchanges <= most_keys
}

test "a job ends even if a mishap never stops" {
  set_time_limit(120s)

  // After a crash it's another job, with surprises of its own.
  mishaps =
    every_mishap().filter(turn => turn is not :after_acting(:crash) | :instead_of_acting(:crash))
  for mishap in mishaps {
    for calm_turns in 0..5 {
      cycle = after(calm_turns, mishap)
      for task in tasks + picking_tasks { check_ends(task, [], cycle) }
      check_ends("pay", after(1, :after_acting(:silence)), cycle)
    }
  }
}
