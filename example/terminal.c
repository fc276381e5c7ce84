#include "terminal.h"
#include <stdio.h>
#include <stdlib.h>
#include <string.h>

enum { PAGE_SIZE = 3, PAYEE_COUNT = 7 };

static const struct { const char *name, *account; } payees[PAYEE_COUNT] = {
  {"ADAMS", "20993310"}, {"BAKER", "31200457"}, {"CLARK", "40118862"}, {"DAVIS", "52730019"},
  {"EVANS", "60455128"}, {"EVANS", "71002943"}, {"FOX", "88214506"},
};

void terminal_type(Terminal *t, int row, int column, const char *text, size_t size) {
  memcpy(&t->screen[row - 1][column - 1], text, size);
}

static void put(Terminal *t, int row, int column, const char *text) {
  terminal_type(t, row, column, text, strlen(text));
}

static void put_field(Terminal *t, int row, const char *label, const char *value) {
  put(t, row, 2, label);
  put(t, row, 20, value);
}

static void get_field(const Terminal *t, int row, char *value, size_t capacity) {
  size_t size = capacity - 1;
  memcpy(value, &t->screen[row - 1][19], size);
  while (size > 0 && value[size - 1] == ' ') size--;
  value[size] = 0;
}

static void paint_paging(Terminal *t, int record_count) {
  char page[24];
  snprintf(page, sizeof page, "PAGE %3d", t->page + 1);
  put(t, 1, 70, page);
  put(t, 24, 2, record_count > (t->page + 1) * PAGE_SIZE ? "PF8=MORE" : "END OF LIST");
}

static void paint_history(Terminal *t) {
  put_field(t, 3, "ACCOUNT", t->form.from);

  int count = 0;
  for (const Payment *payment = t->ledger; payment < t->ledger + t->payment_count; payment++) {
    if (strcmp(payment->from, t->form.from) != 0 || count++ / PAGE_SIZE != t->page) continue;
    int row = 6 + (count - 1) % PAGE_SIZE;
    put(t, row, 2, payment->reference);
    put(t, row, 20, payment->to);
    put(t, row, 32, payment->amount);
  }
  paint_paging(t, count);
}

static void paint_payees(Terminal *t) {
  put_field(t, 3, "CUSTOMER", t->customer);
  for (int i = 0, payee = t->page * PAGE_SIZE; i < PAGE_SIZE && payee < PAYEE_COUNT; i++, payee++) {
    put(t, 6 + i, 2, "__");
    put(t, 6 + i, 6, payees[payee].name);
    put(t, 6 + i, 20, payees[payee].account);
  }
  paint_paging(t, PAYEE_COUNT);
}

static void paint(Terminal *t) {
  static const char *titles[] = {
    "SIGN ON", "MAIN MENU", "ACCOUNT INQUIRY", "PAYMENT HISTORY", "CUSTOMER INQUIRY", "PAYEE LIST", "PAYEE DETAILS",
    "FUNDS TRANSFER", "CONFIRM TRANSFER", "TRANSFER POSTED", "FUNDS TRANSFER",
  };
  memset(t->screen, ' ', sizeof t->screen);
  if (t->notice) {
    put(t, 12, 2, t->notice);
    return;
  }

  put(t, 1, 30, titles[t->place]);
  if (t->place == HISTORY) paint_history(t);
  if (t->place == PAYEES) paint_payees(t);
  if (t->place == PAYEE) {
    put_field(t, 3, "NAME", payees[t->payee].name);
    put_field(t, 4, "STATUS", "ACTIVE");
  }
  if (t->place == REFUSED) put(t, 23, 2, "ERROR: OVER THE DAILY LIMIT");
  if (t->place >= TRANSFER) {  // The form keeps what was last typed into it.
    put_field(t, 3, "FROM", t->form.from);
    put_field(t, 4, "TO", t->form.to);
    put_field(t, 5, "AMOUNT", t->form.amount);
    put_field(t, 6, "REFERENCE", t->form.reference);
  }
}

static Place select_payee(Terminal *t) {
  for (int i = 0; i < PAGE_SIZE; i++) {
    t->payee = t->page * PAGE_SIZE + i;
    if (t->payee < PAYEE_COUNT && t->screen[5 + i][1] == 'S') return PAYEE;
  }
  return PAYEES;
}

static Place act(Terminal *t, int key) {
  if (key == PF3) return MENU;
  if (key == PF8 && (t->place == HISTORY || t->place == PAYEES)) t->page++;
  if (key == PF7 && t->place == PAYEES && t->page > 0) t->page--;
  if (key == PF10 && t->place == CONFIRM) {
    if (atof(t->form.amount) > 5000 || t->payment_count == MAX_PAYMENTS) return REFUSED;
    t->ledger[t->payment_count++] = t->form;
    return POSTED;
  }
  if (key != ENTER) return t->place;

  switch (t->place) {
  case SIGN_ON: return MENU;
  case MENU: return t->screen[2][19] == '1' ? INQUIRY : t->screen[2][19] == '2' ? TRANSFER : CUSTOMER;
  case INQUIRY:
    get_field(t, 3, t->form.from, sizeof t->form.from);
    t->page = 0;
    return HISTORY;
  case CUSTOMER:
    get_field(t, 3, t->customer, sizeof t->customer);
    t->page = 0;
    return PAYEES;
  case PAYEES: return select_payee(t);
  case TRANSFER:
    get_field(t, 3, t->form.from, sizeof t->form.from);
    get_field(t, 4, t->form.to, sizeof t->form.to);
    get_field(t, 5, t->form.amount, sizeof t->form.amount);
    get_field(t, 6, t->form.reference, sizeof t->form.reference);
    return CONFIRM;
  default: return t->place;
  }
}

void terminal_connect(Terminal *t) {
  t->place = SIGN_ON;
  t->notice = NULL;
  paint(t);
}

bool terminal_press(Terminal *t, int key) {
  Mishap mishap = ++t->key_count == t->mishap_at ? t->mishap : NO_MISHAP;
  if (mishap == LOSE_KEY) return false;
  if (!t->notice && mishap != BUSY) t->place = act(t, key);

  if (mishap == SIGN_OFF) t->place = SIGN_ON;
  t->notice = mishap == BROADCAST ? "*** BROADCAST *** SYSTEM CLOSES AT 22:00"
    : mishap == BUSY ? "SYSTEM BUSY - PLEASE RETRY"
    : NULL;
  paint(t);
  if (mishap == ABEND) put(t, 1, 1, "DFHAC2206 TRANSACTION FAILED WITH ABEND ASRA");
  return mishap != LOSE_ANSWER;
}
