// Sends keys, remembers those that haven't been answered, and sends dropped ones again.

part of navigator

// This session's keys that may still be on their way.
type Unanswered {
  request: Request? = none,
  // Each notice that has been dismissed since the request, in order. A notice answers no keys.
  notices: List<Size> = [],
}

// The latest move, step or page turn. A submit and a selection have no `resend`.
type Request { screen: Size, resend: Resend? }

// What to send if a notice says that the request was dropped, and what its screen has to show then.
type Resend { keys: Keystrokes, checks: List<Slot> }

fn Unanswered.has_keys_for(self, id: Size) -> Bool { @request?.screen == id or @notices.has(id) }

// Returns what to send again on this screen, if a notice has said that it was dropped.
fn Unanswered.dropped_on(self, id: Size, screens: Screens) -> read Resend? {
  proved require every notice in @notices { screens.is_notice(notice) }

  request = try @request

  // Any later notice may only have dropped the dismissal before it.
  first_notice = try @notices.first()
  if request.screen != id or not screens.all[first_notice].drops_keys { return none }
  request.resend
}

// Sends a move, a step or a page turn, and keeps it in case it's dropped.
fn Job.request(
  edit self,
  id: Size,
  take entries: List<Entry>,
  key: Key,
  checks: [Slot] = [],
) -> Keystrokes {
  proved require id < @screens.all.size and not @screens.is_notice(id)
  proved require not @screens.all[id].submit_keys.has(key)

  keys = @press(id, entries, key)
  @unanswered = Unanswered { request: Request { screen: id, resend: Resend { keys, checks } } }
  keys
}

// The same for a step that's never sent again.
fn Job.request_once(edit self, id: Size, take entries: List<Entry>, key: Key) -> Keystrokes {
  proved require id < @screens.all.size and not @screens.is_notice(id)

  @unanswered = Unanswered { request: Request { screen: id, resend: none } }
  @press(id, entries, key)
}

// Addresses keys to a screen. The gateway then sets a new deadline, with nothing yet to blame.
fn Job.press(edit self, id: Size, take entries: List<Entry>, key: Key) -> Keystrokes {
  proved require id < @screens.all.size

  @holdup = :no_answer
  Keystrokes { screen: @screens.all[id].name, entries, key }
}

// Answers a screen that has already had its keys.
fn Job.resend_or_wait(edit self, id: Size, display: Display) -> Action {
  proved require @outcome is none and id < @screens.all.size
  proved require if @is_paging() and @keys_lead_to(id) { @may_turn_again(id, display) }
  claim suits(result, @screens.all[id]) and is_accounted_for(result, old self, self)
  claim is_called_for(result, old self, self, id, display)
  claim makes_progress(result, old self, self, id)
  claim tracks_sent_keys(result, old self, self, id)
  claim never_types_ahead(result, old self, self, id, display)
  claim spares_awaited_screen(result, old self, id)

  resend = @unanswered.dropped_on(id, @screens) else return @wait(:unchanged_screen)
  if not @inputs.are_shown(resend.checks, display) { return @reconnect(:wrong_value) }
  if @is_paging() and not @sees_turned_page(id, display) { return @reconnect(:page_out_of_order) }

  // If the first keys got through after all, these would land on the awaited screen.
  if @awaited_submit_keys().has(resend.keys.key) { return @wait(:unchanged_screen) }
  :send(@request(id, resend.keys.entries, resend.keys.key, resend.checks))
}

// Whether the display is the page that was last turned, with the records that it had then.
fn Job.sees_turned_page(self, id: Size, display: Display) -> Bool {
  proved require id < @screens.all.size

  listing = @screens.all[id].listing else return false
  @pager.shows_latest_page(listing, display)
}
